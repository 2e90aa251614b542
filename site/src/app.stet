import ./picture/scenery { Scenery }

view Page() {
  <main class="dark">
    <div class="stage"><Scenery/></div>
  </main>
}
