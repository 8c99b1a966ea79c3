import ./screens/welcome { Welcome }

view Page() {
  <div class="page light"><Welcome/></div>
}
