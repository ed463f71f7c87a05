// The settings, links and forces of the selected part, or else a summary of the whole machine.
import icons { Icon }
import ../rules/linkage { Linkage }
import ../rules/part { Fold, Part }
import ../rules/piston { Piston, Wax, full_stroke }
import ../rules/ratchet { Gearing }
import ../rules/sky { full_light }
import ../state/hand
import ../state/playback
import ../state/workshop
import ./teeth_slider { TeethSlider }
import ./wording { celsius, teeth }

pub view Inspector() {
  if hand.selected is some(part) { <Selected part={part}/> } else { <Overview/> }
}

view Overview() {
  if workshop.design.parts.is_empty() { return }

  <section class="panel overview">
    <h2>"Your machine"</h2>
    for i, group in workshop.design.linked_groups() key i {
      <div>
        <div class="links">
          for part in group key part.id().name() {
            <button class="link" on.click={hand.select(part.id())}>{part.id().name()}</button>
          }
        </div>
        <Forces group={group}/>
      </div>
    }
  </section>
}

view Selected(part: Part) {
  <section class="panel inspector" aria-label="Selected part">
    <header>
      <h2>"{part.id().name()} " <small class="muted">{part.peg.describe()}</small></h2>
      <button
        class="ghost icon small"
        aria-label="Remove"
        data-tip="Remove"
        on.click={hand.remove_selected()}
      >
        <Icon name={icons.trash_2}/>
      </button>
    </header>
    match part.device {
      :piston(piston) => <PistonSettings number={part.number} piston={piston}/>
      :ratchet(gearing) => <RatchetSettings
        key={part.number}
        number={part.number}
        gearing={gearing}
      />
      :shade(fold) => <ShadeSettings number={part.number} fold={fold}/>
      :latch => <p class="muted">
        "It holds its piston's shades still, and snaps them over at each end of the stroke."
      </p>
    }
    <Links part={part}/>
    if workshop.design.linked_groups().first_where(it => it.has(part)) is some(group) {
      <Forces group={group}/>
    }

    // These come last, so that no control moves when a change ends the week.
    if playback.phase != :building { <Gauges part={part}/> }
  </section>
}

view Gauges(part: Part) {
  index = workshop.design.parts.find(part) else return
  now = workshop.frame.readings[index]

  <p class="gauges">
    "{100 * now.stroke / full_stroke}% out"
    if part.device is :piston(_) {
      " · {celsius(now.temperature)} · {100 * now.light / full_light}% sun"
    }
    if part.device is :ratchet(_) { " · {teeth(now.teeth)} gained" }
  </p>
}

view Choice(title: Str, detail: Str, is_chosen: Bool, on.choose) {
  <button
    aria-label={title}
    aria-description={detail}
    aria-pressed={is_chosen}
    on.click={on.choose()}
  >
    {title}
    <small>{detail}</small>
  </button>
}

view PistonSettings(number: Int, piston: Piston) {
  <div class="choices" role="group" aria-label="Wax">
    for wax in Wax.all {
      changed = Piston { ..piston, wax }
      <Choice
        title={wax.label}
        detail="{wax.molten_at} °C · {changed.strength()} N"
        is_chosen={wax == piston.wax}
        on.choose={workshop.adjust(number, :piston(changed))}
      />
    }
  </div>
  if workshop.cave.kit.bores.size > 1 {
    <div class="choices" role="group" aria-label="Bore">
      for bore in workshop.cave.kit.bores {
        <Choice
          title={bore.label}
          detail={if bore == :slim { "quick to warm and cool" } else { "twice the push, but slow" }}
          is_chosen={bore == piston.bore}
          on.choose={workshop.adjust(number, :piston(Piston { ..piston, bore }))}
        />
      }
    </div>
  }
}

view RatchetSettings(number: Int, gearing: Gearing) {
  <label>
    "{teeth(gearing)} a stroke, at {workshop.cave.site.bucket_kg} N a tooth"
    <TeethSlider number={number} gearing={gearing}/>
  </label>
}

view ShadeSettings(number: Int, fold: Fold) {
  <div class="choices" role="group" aria-label="Motion">
    for choice in Fold.all {
      <Choice
        title={choice.label}
        detail="as the rod goes out"
        is_chosen={choice == fold}
        on.choose={workshop.adjust(number, :shade(choice))}
      />
    }
  </div>
}

view Links(part: Part) {
  id = part.id()
  partners = workshop.design.parts.map(it => it.id()).filter(it => it.kind.can_link_to(id.kind))

  if partners.is_empty() { return }

  <div class="links" role="group" aria-label="Linked to">
    <span class="muted">"Linked to"</span>
    for other in partners.sorted_by(it => (Int(it.kind), it.number)) key other.name() {
      <label>
        <input
          type="checkbox"
          checked={workshop.design.are_linked(id, other)}
          on.change={workshop.toggle_link(id, other)}
        />
        {other.name()}
      </label>
    }
  </div>
}

view Forces(group: [Part]) {
  linked = Linkage(group, workshop.cave.site.air)
  (push, load) = (linked.strength(), linked.outward_load(workshop.cave.site.bucket_kg))

  if group.size == 1 {
    <p class="forces warning">"It isn't linked to anything yet."</p>
  } else {
    <p class="forces" class.danger={push <= load}>
      <strong>"Push {push} N, load {load} N. "</strong>
      if push <= load {
        "That's too heavy to be sure of a full stroke."
      } else if linked.cylinders.size > 1 {
        "That's enough, if the pistons are all hot at once."
      } else {
        "That's enough, once the wax has melted."
      }
    </p>
  }
}
