// A strand together with its shape in the water.
import ./motion/rope { Rope }
import ./rules/strand { Strand }

// The rope has a knot for each of the strand's words.
pub data Track { name: Text, strand: Strand, rope: Rope, chains_made: Int = 0 }
