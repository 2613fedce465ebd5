import notices { Notices }
import widgets/dialog
import widgets/tabs
import widgets/toasts
import widgets/tooltips
import ./course_bar { CourseBar }
import ./course_row { CourseRow, PlaceCard }
import ./double_press
import ./earlier
import ./earlier_list { EarlierList }
import ./families { Families }
import ./fold_bar { FoldBar }
import ./foothold { Foothold }
import ./help
import ./linen
import ./plate { Advice, Plate }
import ./play_bar { PlayBar }
import ./score { Score }
import ./shading { Legend }
import ./speaker { Speaker, WebAudio }
import ./specials { SpecialsCard }
import ./top_bar { TopBar }

with Speaker = WebAudio {}

// Only the guest removes an entry, and only after confirming. The proof needs `commands`, in
// help.stet, to be a live value.
claim before earlier.remove(_) { dialog.confirm returned true }

view Page() {
  <main
    class="dark"
    on.keydown={help.hear_key(event)}
    on.pointerup={double_press.note_release(event)}
  >
    <header>
      <hgroup>
        <h1>"Fold " <em>"&"</em> " Punch Napkins"</h1>
        <p>"Every crease is a mirror, and every hole is a note."</p>
      </hgroup>
      <TopBar/>
    </header>
    <div class="setting">
      <div class="courses"><CourseRow/><CourseBar/></div>
      <tabs.Panel id="courses" class="course">
        <section aria-label="On your plate">
          <header><h2>"On your plate"</h2><Legend/></header>
          <Plate/>
          <div class="stack"><Advice/><FoldBar/></div>
        </section>
        <section aria-label="Opened out">
          <header>
            <h2>"Opened out"</h2>
            <small class="muted">"Time runs across, and pitch runs upward"</small>
          </header>
          <div class="music-stand"><Score/><SpecialsCard/></div>
          <div class="stack"><PlaceCard/><PlayBar/><Families/></div>
        </section>
      </tabs.Panel>
    </div>
    <EarlierList/>
    <Foothold/>
    <double_press.Shield/>
    <linen.Patterns/>
    <double_press.ShieldAfter><dialog.ConfirmDialog/></double_press.ShieldAfter>
    <tooltips.Tooltips/>
    <toasts.ToastList/>
    <Notices status class="trouble"/>
  </main>
}
