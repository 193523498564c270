import widgets/tooltips
import ./session
import ./views/review_screen { ReviewScreen }
import ./views/top_bar { TopBar }
import ./views/welcome { Welcome }

view Page() {
  <div class="page">
    <TopBar/>
    if session.has_shift { <ReviewScreen/> } else { <Welcome/> }
    <tooltips.Tooltips/>
  </div>
}
