import ./rules/fleet

view Page() {
  <main class="flow">
    <h1>"Sandbags Between Balloons"</h1>
    <p>"The sky has {fleet.layers} layers of wind."</p>
  </main>
}
