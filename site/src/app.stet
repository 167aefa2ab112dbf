import ./views/outline { Outline }

view Page() {
  <div class="app">
    <main><Outline/></main>
  </div>
}
