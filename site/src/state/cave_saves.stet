// How a cave is saved today: its machine under one key, and its best under another.
import json
import storage
import ../rules/best { Best, after_win, sooner }
import ../rules/calendar { Minute }
import ../rules/caves { CaveId }
import ../rules/design { Design }

pub type SavedMachine = unsaved | unreadable | found(Design)

pub data CaveSave { machine: SavedMachine, best: Best? }

// A win has to beat `rival` as well as the cave's saved best.
pub type Update = machine(Design) | win(machine: Design, out_at: Minute, rival: Best?)

// A browser has no lock on its storage, so of two windows that save a slot at the same moment, one
// undoes the other. So no two caves share a slot, and nor do a cave's machine and its best.
helper cave_slots(id: CaveId) {
  live machine_slot = storage.slot("sinkhole.machine.{id.name}", Design())
  live best_slot = storage.slot<Best?>("sinkhole.best.{id.name}", none, from_text: read_best_slot)

  live machine: SavedMachine = match @machine_slot.found {
    some(built) => :found(built)
    none => if @machine_slot.is_unreadable { :unreadable } else { :unsaved }
  }

  pub live saved = CaveSave { machine: @machine, best: @best_slot.value }

  pub fn write(update: Update) {
    match update {
      :machine(built) => @machine_slot.set(built)
      :win(built, out_at, rival) => {
        cave = id.cave
        @best_slot.change(it => it = after_win(sooner(it, rival), built, out_at, cave))
      }
    }
  }
}

// The outer none tells the slot that its text can't be read. The inner one is what the slot holds
// until its cave is won, and no text is read as that.
fn read_best_slot(text: Str) -> Best?? { read_best(text).map(best => some(best)) }

// A time is kept even if its machine can't be read.
fn read_best(text: Str) -> Best? {
  if json.try_decode<Best>(text) is some(whole) { return whole }
  parsed = json.parse(text) catch _ { return none }
  time = parsed.at("time").decode<Minute>() catch _ { return none }
  Best { time, machine: none }
}

// A helper's instance needs a line of its own, and can't be put in a list, returned or passed to a
// closure. So each way of reaching one has to list the caves again. To keep that to two, everything
// is read as a CaveSave, and written as an Update.
live first_light = cave_slots(:first_light)
live cloudy_hollow = cave_slots(:cloudy_hollow)
live ore_pit = cave_slots(:ore_pit)
live warm_grotto = cave_slots(:warm_grotto)
live blinker = cave_slots(:blinker)
live great_deep = cave_slots(:great_deep)

pub fn saved_in(id: CaveId) -> CaveSave {
  match id {
    :first_light => @first_light.saved
    :cloudy_hollow => @cloudy_hollow.saved
    :ore_pit => @ore_pit.saved
    :warm_grotto => @warm_grotto.saved
    :blinker => @blinker.saved
    :great_deep => @great_deep.saved
  }
}

pub fn write(id: CaveId, update: Update) {
  match id {
    :first_light => @first_light.write(update)
    :cloudy_hollow => @cloudy_hollow.write(update)
    :ore_pit => @ore_pit.write(update)
    :warm_grotto => @warm_grotto.write(update)
    :blinker => @blinker.write(update)
    :great_deep => @great_deep.write(update)
  }
}
