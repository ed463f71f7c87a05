// What the page keeps in the browser, as the text that tests put there.
import test_tabs { BrowserTab }

// A key, and the text that's under it.
pub type Entry = (Text, Text)

// A saved text has no line breaks, so those here are only for the reader.
pub fn one_line(text: Str) -> Text { text.replace("\n", "") }

// The machine that `build_beeswax_pair` builds. Its time, Thursday 10:50, is minute 4610.
pub const beeswax_pair = one_line(`
  {"parts":[
  {"number":1,"peg":{"column":-2,"tier":1},"device":{"piston":{"wax":"beeswax","bore":"slim"}}},
  {"number":1,"peg":{"column":-3,"tier":0},"device":{"ratchet":5}},
  {"number":2,"peg":{"column":-1,"tier":1},"device":{"piston":{"wax":"beeswax","bore":"slim"}}},
  {"number":2,"peg":{"column":-1,"tier":0},"device":{"ratchet":5}}],
  "links":[
  {"piston":{"kind":"piston","number":1},"driven":{"kind":"ratchet","number":1}},
  {"piston":{"kind":"piston","number":2},"driven":{"kind":"ratchet","number":2}}]}
  `)

// Its time is Thursday 12:05.
pub const slower_pair = beeswax_pair.replace(`"ratchet":5`, `"ratchet":4`)

// It's on Floor, 3 right.
pub const lone_piston =
  `{"parts":[{"number":1,"device":{"piston":{}},"peg":{"column":3,"tier":1}}]}`

// All that the page saves when a player wins First Light with the beeswax pair, starts over, sets
// Ore Pit's ratchet to 2 teeth and turns the sound off. Players have text like this in their
// browsers, so it mustn't change with the code.
pub const todays_save: List<Entry> = [
  ("sinkhole.best.first_light", `{"time":4610,"machine":` + beeswax_pair + "}"),
  ("sinkhole.cave", `"ore_pit"`),
  (
    "sinkhole.machine.first_light",
    one_line(`
      {"parts":[
      {"number":1,"peg":{"column":-2,"tier":1},"device":{"piston":{"wax":"paraffin","bore":"slim"}}},
      {"number":1,"peg":{"column":-3,"tier":0},"device":{"ratchet":3}}],
      "links":[{"piston":{"kind":"piston","number":1},"driven":{"kind":"ratchet","number":1}}]}
      `),
  ),
  (
    "sinkhole.machine.ore_pit",
    one_line(`
      {"parts":[
      {"number":1,"peg":{"column":-2,"tier":1},"device":{"piston":{"wax":"paraffin","bore":"stout"}}},
      {"number":1,"peg":{"column":-1,"tier":0},"device":{"ratchet":2}}],
      "links":[{"piston":{"kind":"piston","number":1},"driven":{"kind":"ratchet","number":1}}]}
      `),
  ),
  ("sinkhole.sound", "false"),
]

// Today each cave's machine and best have their own keys. An older page had one key for them all.
pub type Format = todays | older

// What's saved of one cave. Each piece is JSON text, so that a test can damage it.
pub data CaveSave {
  name: Text = "first_light",
  machine: Text? = none,
  best_time: Text? = none,
  best_machine: Text? = none,
}

pub fn save_in(format: Format, caves: [CaveSave]) -> List<Entry> {
  slots = match format {
    :todays => caves.flat_map(cave => todays_slots(cave))
    :older => [("sinkhole.progress", older_text(caves))]
  }

  slots.filter_map(((key, text)) => (key, try text))
}

fn todays_slots(cave: CaveSave) -> List<(Text, Text?)> {
  best = object([("time", cave.best_time), ("machine", cave.best_machine)])
  [("sinkhole.machine.{cave.name}", cave.machine), ("sinkhole.best.{cave.name}", best)]
}

fn older_text(caves: [CaveSave]) -> Text? {
  object([
    ("designs", object(caves.map(it => (it.name, it.machine)))),
    ("best_times", object(caves.map(it => (it.name, it.best_time)))),
    ("best_designs", object(caves.map(it => (it.name, it.best_machine)))),
  ])
}

// A member that's none is left out, and so is an object that has no others.
fn object(members: [(Text, Text?)]) -> Text? {
  written = members.filter_map(((name, value)) => "\"{name}\":{try value}")
  if written.is_empty() { none } else { "\{{written.join(",")}}" }
}

// The page hears of these as it would of another tab's saves, unless `is_heard` is false.
pub fn store(tab: BrowserTab, entries: [Entry], is_heard: Bool = true) {
  for (key, text) in entries { tab.store(:local, key, text, is_heard: is_heard) }
}

pub fn stored(tab: BrowserTab) -> List<Entry> {
  tab.stored_keys(:local).sorted().filter_map(key => (key, try tab.stored(:local, key)))
}
