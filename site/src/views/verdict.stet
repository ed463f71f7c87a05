// What's said when a week ends. It's kept outside the picture, so that it can't hide the machine.
import ../rules/best { winning_time }
import ../rules/calendar { day_names }
import ../rules/caves { CaveId }
import ../rules/engine { tooth_cm }
import ../state/playback
import ../state/workshop
import ./briefing { MedalIcon }
import ./weather { RunWeather }
import ./wording { meters, teeth }

pub view Verdict() {
  <div role="status">
    if playback.shows_card and playback.run is some(run) {
      <div id="verdict" class="panel verdict" on.mount={Window.scroll_into_view("verdict")}>
        <RunWeather/>
        if winning_time(run, workshop.cave) is some(time) {
          <Success out_at={time}/>
        } else if run.lifts_bucket_out() {
          <Uncounted out_at={run.last_minute()}/>
        } else {
          <Shortfall short_cm={run.site.depth_cm - run.final_height_cm()}/>
        }
      </div>
    }
  </div>
}

view Success(out_at: calendar.Minute) {
  medal = workshop.cave.medal(out_at)

  <h2><MedalIcon medal={medal}/>"The bucket is out!"</h2>
  <p>
    "Your time is {calendar.describe(out_at)}. "
    match medal {
      :gold => "That wins gold."
      :silver => "That wins silver. For gold, have it out by {day_names[workshop.cave.gold_day]}."
    }
  </p>
  <div class="row">
    <button on.click={playback.stop()}>"Keep tinkering"</button>
    if CaveId.all.get(Int(workshop.cave_id) + 1) is some(next) {
      <button class="primary" on.click={workshop.open(next)}>"Next cave"</button>
    }
  </div>
}

view Uncounted(out_at: calendar.Minute) {
  <h2>"The bucket is out!"</h2>
  <p>
    "Your time is {calendar.describe(out_at)}. "
    "Only a week in the cave's own weather counts for a best time or a medal."
  </p>
  <button on.click={playback.stop()}>"Keep tinkering"</button>
}

view Shortfall(short_cm: Int) {
  <h2>"The week is over"</h2>
  <p>"The bucket is {meters(short_cm)} short, which is {teeth(short_cm.ceil_div(tooth_cm))}."</p>
  <button on.click={playback.stop()}>"Keep tinkering"</button>
}
