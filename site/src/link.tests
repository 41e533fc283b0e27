import random
import ./plan { Hint, ReaderCount, Title, plan_of, random_strands }
import ./rules/code
import ./rules/stock { CarrierCount, Stock }

// A link in the right form, whatever its JSON asks for.
pub fn sealed(lesson_json: Str) -> Text {
  body = codec.base64_url(lesson_json)
  "lesson={body}.{checksum(body)}"
}

fn awkward() -> Plan {
  Plan { ..plan_of("10 (12) 3"), title: "Gène <b>&#% 🧬", hint: " \"a\"\n\\ " }
}

test "a link opens the lesson that it was copied from, and has nothing that needs escaping" (
  title: Title,
  hint: Hint,
  readers: ReaderCount,
  counts: [CarrierCount; 18],
  seed: u64,
) {
  var rng = random.new(seed)
  lesson = Plan {
    ..plan_of(random_strands(edit rng)),
    title,
    hint,
    readers,
    stock: Stock { counts },
  }

  expect read(write(lesson)) == lesson
  expect write(lesson).bytes
    .all(c => c is 'a'..='z' | 'A'..='Z' | '0'..='9' | '-' | '_' | '=' | '.')
}

test "a link that's cut short, or has any one character changed or dropped, is refused" {
  whole = write(awkward())
  expect read(whole) == awkward() and read(whole + "0") is none
  for at in 0..whole.size {
    expect read(whole[..at]) is none and read(whole[..at] + whole[at + 1..]) is none
    for other in ["A", "z", "0", ".", "é"] {
      if whole[at..at + 1] != other { expect read(whole[..at] + other + whole[at + 1..]) is none }
    }
  }
}

fn json_for(strands: [(Int, Bool)]) -> Text {
  messages = strands.map(((length, is_loop)) => {
    words = List.filled(length, `"cug"`).join(",")
    `{"words":[` + words + `],"is_loop":` + "{is_loop}" + `}`
  })

  `{"title":"T","hint":"H","messages":[`
    + messages.join(",")
    + `],"readers":30,`
    + `"stock":{"counts":[36,1,2,3,4,5,6,7,8,9,10,11,12,13,14,15,16,17]}}`
}

test "a link in the right form is refused if it asks for anything outside the limits" {
  good = json_for([(48, false), (12, true), (33, true), (3, false)])
  expect read(sealed(good)) is not none
  for (from, to) in [
    ("[36,", "[37,"), ("[36,", "[0,"), ("[36,", "["), ("[36,", "[36,36,"), ("[36,", "[2.5,"),
    (":30,", ":31,"), (":30,", ":0,"), (`"readers":30,`, ""), ("cug", "aug"), ("17]}}", "17]}"),
    (`"T"`, `""`), (`"T"`, `"   "`),
  ] {
    expect read(sealed(good.replace(from, to))) is none
  }

  expect read(sealed(good.replace("T", "T".repeat(41)))) is none
  expect read(sealed(good.replace("H", "H".repeat(201)))) is none
  outside: List<List<(Int, Bool)>> = [
    [],
    [(11, true)],
    [(2, false)],
    [(49, false)],
    [(48, false), (46, false), (3, false)],
    List.filled(9, (3, false)),
  ]
  for strands in outside { expect read(sealed(json_for(strands))) is none }
}

// This was made with other tools than `write`. If it fails, so will the links that teachers have.
test "a link that was handed out earlier still opens" {
  kept = "lesson=eyJ0aXRsZSI6IkfDqG5lIPCfp6wiLCJoaW50IjoiSGkiLCJtZXNzYWdlcyI6W3sid29yZHMiOlsiYXVjI"
    + "iwiZ2djIiwiYWdnIl0sImlzX2xvb3AiOmZhbHNlfV0sInJlYWRlcnMiOjcsInN0b2NrIjp7ImNvdW50cyI6WzEsM"
    + "iwzLDQsNSw2LDcsOCw5LDEwLDExLDEyLDEzLDE0LDE1LDE2LDE3LDE4XX19.653d7ac0"
  lesson = read(kept) else panic("it was refused")
  expect (lesson.title, lesson.hint, lesson.readers) == ("Gène 🧬", "Hi", 7)
  expect lesson.messages == [plan.Message { words: [:auc, :ggc, :agg], is_loop: false }]
  expect "CUG CUC CUA AUC AUU AUA GGC GGG GGA CGU CGG AGG CCG CCA CCC AGC UCC UCA"
    == code.Word.all
      .sorted_by(word => lesson.stock.carriers(word))
      .map(word => word.spelling())
      .join(" ")
}
