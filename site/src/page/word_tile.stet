// A word as it looks on a strand, for the card, the form and the help.
import ../drawing/ink
import ../rules/code { Word }
import ../rules/stock { Supply }

// With no supply, it's a plain disc.
pub view WordTile(word: Word, supply: Supply?) {
  hex = ink.bead_hex(word.bead)

  <b
    class="word word-{supply?.name else "unknown"}"
    style.background-color="rgb({hex >> 16} {(hex >> 8) & 255} {hex & 255})"
  >
    {word.spelling()}
  </b>
}
