// What the scenes that play at random share.
import random
import ../model { Model }
import ./helpers { companies, deals, staff }

pub fn pick(edit rng: random.Rng, choices: [Str]) -> Text { "{choices[rng.below(choices.size)]}" }

// Returns a command and its two arguments.
pub fn random_record(edit rng: random.Rng, people: [Str] = staff) -> (Text, Text, Text) {
  person = pick(edit rng, people)
  deal = pick(edit rng, deals)
  company = pick(edit rng, companies)
  match rng.below(24) {
    0..=5 => ("OWNS", pick(edit rng, companies), company)
    6..=7 => ("DISOWNS", pick(edit rng, companies), company)
    8..=10 => ("DEAL", deal, company)
    11..=15 => (if rng.below(2) == 0 { "ADVISES" } else { "CROSS" }, person, deal)
    16..=19 => ("COVERS", person, company)
    20..=22 => ("UNCOVERS", person, company)
    else => ("CLOSE", deal, "")
  }
}

pub fn random_group(edit rng: random.Rng) -> List<Text> {
  var people: List<Text> = staff.map(it => "{it}")
  rng.shuffle(edit people)
  people.truncate(2 + rng.below(2))
  people
}

// After either of these, ann is refused bob, and needs a chaperone with cat. The reasons are all
// different.
pub const first_opening: List<Text> = [
  "OWNS acme bolt", "DEAL falcon bolt", "ADVISES ann falcon", "COVERS bob bolt", "COVERS cat acme",
]

pub const second_opening: List<Text> = [
  "DEAL owl chips", "ADVISES bob owl", "COVERS ann chips", "DEAL hawk echo", "CROSS ann hawk",
  "CROSS cat hawk", "COVERS cat echo",
]

pub fn model_after(lines: [Text]) -> Model {
  var model = Model.new(records_entered: companies.size)
  for line in lines {
    words = line.words().list()
    expect model.enter(words[0], words[1], words[2])
  }

  model
}
