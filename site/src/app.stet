import ./scene/canvas { IslandCanvas }

view Page() {
  <main><IslandCanvas/></main>
}
