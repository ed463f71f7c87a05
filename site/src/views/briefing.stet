// The choice of cave, and what the chosen one asks for.
import icons { Icon }
import widgets/tabs
import ../rules/calendar { day_names }
import ../rules/caves { CaveId, Medal }
import ../rules/engine { tooth_cm }
import ../state/progress
import ../state/workshop
import ./wording { celsius, teeth }

pub view CaveTabs() {
  <tabs.Tabs
    id="caves"
    class="caves"
    aria-label="Caves"
    items={CaveId.all}
    selected={workshop.cave_id}
    on.select={workshop.open(value)}
  >
    view label(id) {
      {id.cave.title}
      if progress.best_time(id) is some(best) { <MedalIcon medal={id.cave.medal(best)}/> }
    }
  </tabs.Tabs>
}

pub view MedalIcon(medal: Medal) {
  <span class="medal medal-{medal.name}" role="img" aria-label="{medal.label} medal">
    <Icon name={icons.award}/>
  </span>
}

pub view Briefing() {
  cave = workshop.cave

  <section class="panel briefing">
    <header>
      <h2>{cave.title}</h2>
      if progress.best_time(workshop.cave_id) is some(best) { <BestRun time={best}/> }
    </header>
    <p>{cave.story}</p>
    <dl>
      <div><dt>"Goal"</dt><dd>{teeth(cave.site.depth_cm.ceil_div(tooth_cm))}</dd></div>
      <div><dt>"Bucket"</dt><dd>"{cave.site.bucket_kg} kg"</dd></div>
      <div><dt>"Air"</dt><dd>{celsius(cave.site.air)}</dd></div>
      <div><dt>"Gold by"</dt><dd>{day_names[cave.gold_day]}</dd></div>
    </dl>
    <label>
      // Some browsers would otherwise tick it again after a reload.
      <input
        type="checkbox"
        autocomplete="off"
        checked={workshop.has_clear_skies}
        on.change={workshop.set_clear_skies(checked)}
      />
      "Clear skies"
    </label>
    <details key={workshop.cave_id}>
      <summary>"Hint"</summary><p class="muted">{cave.hint}</p>
    </details>
  </section>
}

view BestRun(time: calendar.Minute) {
  <div class="best-run">
    <small class="best muted">"Best: {calendar.describe(time)}"</small>
    if workshop.best_machine is some(machine) {
      <button
        class="small"
        disabled={machine.is_same_as(workshop.design)}
        on.click={workshop.bring_back_best()}
      >
        "Bring back my best"
      </button>
    }
  </div>
}
