// A game about two shrimp who grow too big to leave their glass sponge.
import ./scene { Scene }

view Page() {
  <div class="game dark">
    <header><h1>"Too Big for the Door"</h1></header>
    <main class="stage"><Scene/></main>
  </div>
}
