import ./bench { Bench }
import ./grass { Grass }

view Page() {
  <div class="light play">
    <header><h1>"Put the Cheese Back"</h1></header>
    <main>
      <Grass/>
      <Bench/>
    </main>
  </div>
}
