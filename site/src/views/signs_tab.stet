// The tab in which signs are hung and their panels put together.
import ./floor_map { FloorMap }

pub view SignsTab() {
  <div class="workbench">
    <FloorMap hint="Choose a junction or one of its signs. Red marks where a trail breaks."></FloorMap>
  </div>
}
