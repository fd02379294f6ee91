import ./screens/welcome { Welcome }

view Page() {
  // The page is always light, since shades are judged against white.
  <div class="page light"><Welcome/></div>
}
