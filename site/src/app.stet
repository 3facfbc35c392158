import ./mirror { Mirror }

view Page() {
  <div class="workshop dark">
    <header><h1>"The Carousel Disc"</h1></header>
    <main><Mirror/></main>
  </div>
}
