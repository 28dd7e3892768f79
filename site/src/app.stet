import ./views/grid { Grid }

view Page() {
  <main class="app"><Grid/></main>
}
