view Page() {
  <main class="flow"><h1>"Hospital Direction Sign Builder"</h1></main>
}
