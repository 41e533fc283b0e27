// A lesson as it's written after the # of an address: "lesson=", its JSON in base64, a dot and a
// checksum. Teachers keep their links, so this has to go on reading the ones that it has written.
import codec
import crc
import json
import ./plan { Plan }

const prefix = "lesson="

pub fn write(lesson: Plan) -> Text {
  body = codec.base64_url(json.encode(lesson))
  "{prefix}{body}.{checksum(body)}"
}

// It's none if the lesson is cut short, damaged or outside the limits.
pub fn read(fragment: Str) -> Plan? {
  (body, sum) = (try fragment.strip_prefix(prefix)).cut('.')
  if sum != checksum(body) { return none }
  bytes = try codec.from_base64_exact(body, codec.base64_url_safe)
  json.try_decode<Plan>(try bytes.utf8())
}

// Without this, a character that was changed on the way could spell another good lesson.
fn checksum(body: Str) -> Text { codec.hex(crc.crc32(0, body).be_bytes()) }

pub proof fn a_link_opens_its_lesson(lesson: Plan) { claim read(write(lesson)) == lesson }

pub proof fn a_link_that_is_cut_short_opens_nothing(lesson: Plan, kept: Str) {
  claim if write(lesson).starts_with(kept) and kept != write(lesson) { read(kept) is none }
}
