import widgets/dialog
import widgets/tabs
import widgets/toasts
import widgets/tooltips
import ./state/questions
import ./state/session
import ./views/finish_dialog { FinishDialog }
import ./views/history_screen { HistoryScreen }
import ./views/keys { KeysDialog }
import ./views/line_dialog { LineDialog }
import ./views/log_dialog { LogDialog }
import ./views/ranking_screen { RankingScreen }
import ./views/review_screen { ReviewScreen }
import ./views/shift_list
import ./views/top_bar { TopBar }
import ./views/welcome { Welcome }

// Another tab may open a shift while a question waits, which questions.ask looks out for. Removing
// a kept shift leaves the open one alone.
claim never uses dialog.confirm except [questions.ask, shift_list.remove]

view Page() {
  <div on.keydown={keys.press(event)}>
    <TopBar/>
    <tabs.Panel id="screens">
      match session.screen {
        :history => <HistoryScreen/>
        _ if not session.has_shift => <Welcome/>
        :queue => <ReviewScreen/>
        :ranking => <RankingScreen/>
      }
    </tabs.Panel>
    if session.dialog == :log { <LogDialog/> }
    if session.dialog == :line { <LineDialog/> }
    if session.dialog == :keys { <KeysDialog/> }
    if session.dialog == :finish { <FinishDialog/> }
    <dialog.ConfirmDialog/>
    <toasts.ToastList/>
    <tooltips.Tooltips/>
  </div>
}
