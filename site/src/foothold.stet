// If a step shortened a page that's scrolled to its foot, all of it would slide down under the
// pointer. So this keeps it long enough for the window, until the guest next scrolls.
import page

pub view Foothold() {
  var depth = 0.0

  task follow_window {
    loop {
      await Window.wait_for(["scroll", "resize"])
      whole = page.rect("main") else continue
      @depth = min(whole.height, F64(Window.size().1) - whole.y)
    }
  }

  <div style.height="{@depth}px"></div>
}
