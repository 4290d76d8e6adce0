// The two places that the page sends the player to. Each takes the keyboard's focus along.

// All that it takes to ride is at the top of the page.
pub fn go_to_ride() {
  Window.scroll("html", 0, 0)

  // A large font can push the pedal out of the window. The focus alone would then bring it to the
  // middle, and hide the stage.
  Window.scroll_into_view("pedal")
  Window.focus("pedal")
}

pub fn go_to_reviews() {
  Window.focus("gazette")
  Window.scroll_to("gazette")
}
