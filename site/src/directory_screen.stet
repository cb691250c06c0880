// The first screen, which anyone may read.
import ../../src/places
import ./layout { Layout }

view DirectoryScreen() at "/" in Layout {
  live listings = await Server.places.list()

  <h1>"The Twice Checked Directory"</h1>
  if @listings.is_empty() { <p class="empty">"Nothing is listed yet"</p> }
}
