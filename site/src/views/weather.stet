// Says when the last run had no cloud, so that it isn't taken for one of the cave's own weeks.
import icons { Icon }
import ../state/playback

pub view RunWeather() {
  if playback.run is some(run) and run.site.has_clear_skies() {
    <span class="badge primary"><Icon name={icons.sun}/>"Under clear skies"</span>
  }
}
