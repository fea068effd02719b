import widgets/dialog
import widgets/toasts
import widgets/tooltips
import ./art/rooms { Wallpapers }
import ./play
import ./rules/hallway as hallway_rules { Hallway }
import ./views/carrying { Carried }
import ./views/doorframe { Doorframe }
import ./views/ending { Farewell }
import ./views/hallway { HallwayDoor, HallwayView }
import ./views/house { House }
import ./views/notebook { Notebook }
import ./views/scene { Scene }
import ./views/year { Year }

// Nothing is painted over without asking.
claim before Hallway.paint_over() { dialog.confirm returned true }

view Page() {
  <div class="light" on.keydown.escape={play.put_down()}>
    <main class="layout" class.over={play.is_over}>
      <House/>
      <HallwayDoor/>
      if play.is_over { <Farewell/> } else { <Year/> }
      if not play.past.homes.is_empty() { <Notebook/> }
      <Doorframe/>
    </main>
    if play.scene is some(age) { <Scene age={age}/> }
    if play.is_in_hallway { <HallwayView/> }
    <Carried/>
    <Wallpapers/>
    <dialog.ConfirmDialog/>
    <tooltips.Tooltips/>
    <toasts.ToastList/>
  </div>
}
