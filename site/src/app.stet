import ./grass { Grass }

view Page() {
  <main class="light play">
    <h1>"Put the Cheese Back"</h1>
    <Grass/>
  </main>
}
