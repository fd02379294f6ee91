import widgets/dialog
import widgets/toasts
import ./own_numbers
import ./screens/quiz { Quiz }
import ./screens/results { Results }
import ./screens/try_numbers { TryNumbers }
import ./screens/welcome { Welcome }
import ./session

view Page() {
  // The page is always light, since shades are judged against white.
  <div class="page light">
    if own_numbers.is_open {
      <TryNumbers/>
    } else if session.current.asking() is some(position) {
      <Quiz position={position}/>
    } else if session.findings is some(findings) {
      <Results findings={findings}/>
    } else {
      <Welcome/>
    }
    <dialog.ConfirmDialog/>
    <toasts.ToastList/>
  </div>
}
