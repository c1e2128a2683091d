// Warns that real homes are held to figures that are made up.
import ../fleets { Source }

pub view Caveat(source: Source) {
  if source is :files(_) {
    <p class="caveat">"Judged against example curves and house types."</p>
  }
}
