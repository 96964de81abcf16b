import ./bench { Bench }
import ./grass { Grass }
import ./stack { Stack }

view Page() {
  <div class="light play">
    <header><h1>"Put the Cheese Back"</h1></header>
    <main>
      <Grass/>
      <Bench/>
      <Stack/>
    </main>
  </div>
}
