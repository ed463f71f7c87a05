// What the browser remembers: the machine in each cave, and each cave's best time and machine.
import json { Json }
import storage
import ../rules/best { Best, after_win, sooner }
import ../rules/calendar { Minute }
import ../rules/caves { CaveId }
import ../rules/design { Design }

// An older page saved everything in this one value, keyed by the cave's name. It's still read, but
// never written.
data Progress {
  designs: Map<Text, Design> = Map(),
  best_times: Map<Text, Minute> = Map(),
  best_designs: Map<Text, Design> = Map(),
}

Progress is Json

fn Progress.best_in(self, id: CaveId) -> Best? {
  Best { time: try @best_times.get(id.name), machine: @best_designs.get(id.name) }
}

// A machine or a time that can't be read is left out, and doesn't take the rest with it.
fn read_progress(text: Str) -> Progress? {
  if json.try_decode<Progress>(text) is some(whole) { return whole }
  parsed = json.parse(text) catch _ { return none }
  Progress {
    designs: readable_entries<Design>(parsed.at("designs")),
    best_times: readable_entries<Minute>(parsed.at("best_times")),
    best_designs: readable_entries<Design>(parsed.at("best_designs")),
  }
}

fn readable_entries<T: Json + Owned>(object: json.Node) -> Map<Text, T> {
  var entries = Map<Text, T>()
  for member in object.as_object() else json.no_members {
    entries[member.name] = member.value.decode<T>() catch _ { continue }
  }

  entries
}

// A time is kept even if its machine can't be read.
fn read_best(text: Str) -> Best?? {
  if json.try_decode<Best>(text) is some(whole) { return some(some(whole)) }
  parsed = json.parse(text) catch _ { return none }
  time = parsed.at("time").decode<Minute>() catch _ { return none }
  some(some(Best { time, machine: none }))
}

live old_save = storage.slot("sinkhole.progress", Progress {}, from_text: read_progress)

data Kept { design: Design?, best: Best? }
type News = change(Design) | win(Design, Minute)

// A browser has no lock on its storage, so of two windows that save a slot at the same moment, one
// undoes the other. So no two caves share a slot, and nor do a cave's machine and its best.
helper cave_save(id: CaveId) {
  live machine_slot = storage.slot("sinkhole.machine.{id.name}", Design())
  live best_slot = storage.slot<Best?>("sinkhole.best.{id.name}", none, from_text: read_best)

  live has_own_machine = @machine_slot.found is not none or @machine_slot.is_unreadable

  pub live kept = Kept {
    design: if @has_own_machine {
      @machine_slot.found
    } else {
      @old_save.value.designs.get(id.name)
    },
    best: sooner(@best_slot.value, @old_save.value.best_in(id)),
  }

  pub fn keep(news: News) {
    match news {
      :change(built) => @machine_slot.set(built)
      :win(built, out_at) => {
        // An older page may still be open, and have set a time that this one hasn't heard of.
        @old_save.read_again()
        (old_best, cave) = (@old_save.value.best_in(id), id.cave)
        @best_slot.change(it => it = after_win(sooner(it, old_best), built, out_at, cave))
      }
    }
  }
}

live first_light = cave_save(:first_light)
live cloudy_hollow = cave_save(:cloudy_hollow)
live ore_pit = cave_save(:ore_pit)
live warm_grotto = cave_save(:warm_grotto)
live blinker = cave_save(:blinker)
live great_deep = cave_save(:great_deep)

fn kept_in(id: CaveId) -> Kept {
  match id {
    :first_light => @first_light.kept
    :cloudy_hollow => @cloudy_hollow.kept
    :ore_pit => @ore_pit.kept
    :warm_grotto => @warm_grotto.kept
    :blinker => @blinker.kept
    :great_deep => @great_deep.kept
  }
}

fn keep(id: CaveId, news: News) {
  match id {
    :first_light => @first_light.keep(news)
    :cloudy_hollow => @cloudy_hollow.keep(news)
    :ore_pit => @ore_pit.keep(news)
    :warm_grotto => @warm_grotto.keep(news)
    :blinker => @blinker.keep(news)
    :great_deep => @great_deep.keep(news)
  }
}

live visited = storage.slot("sinkhole.cave", Text(CaveId.first_light.name))

pub fn last_cave() -> CaveId { CaveId.from_name(@visited.value) else :first_light }

pub fn visit(id: CaveId) { @visited.set(id.name) }

pub fn design_for(id: CaveId) -> Design {
  if kept_in(id).design is some(kept) and kept.fits(id.cave.kit) { return kept }
  id.cave.starting_design()
}

pub fn keep_design(id: CaveId, built: Design) { keep(id, :change(built)) }

pub fn best_time(id: CaveId) -> Minute? { best_in(id)?.time }

pub fn best_in(id: CaveId) -> Best? { kept_in(id).best }

pub fn keep_win(id: CaveId, built: Design, out_at: Minute) { keep(id, :win(built, out_at)) }
