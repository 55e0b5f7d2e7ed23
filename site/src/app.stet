view Page() {
  <main class="flow"><h1>"Snakes over the Rungs"</h1></main>
}
