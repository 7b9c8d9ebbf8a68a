// What a visitor sees, beside the form for signing in.
import ./sign_in { SignInForm }

pub view Welcome() {
  <main class="welcome">
    <div class="cover">
      <h1>"Finding Our Branch"</h1>
      <p>"A few remembered names can be enough to find your place in the family book."</p>
      <Illustration/>
      <ol>
        <li>"Tell us the forebears that your family remembers. Blanks are fine."</li>
        <li>"A registrar fits them to the books, and may ask for one more name."</li>
        <li>"You learn your branch, your generation and the line that leads to you."</li>
      </ol>
    </div>
    <SignInForm/>
  </main>
}

const forebears: List<(Int, Int)> = [
  (180, 14), (90, 60), (270, 60), (40, 106), (140, 106), (230, 106), (320, 106), (14, 152),
  (66, 152), (140, 152), (296, 152), (346, 152), (204, 152),
]

// A family tree, in which one line is picked out.
view Illustration() {
  <svg viewBox="0 0 360 166" aria-hidden="true">
    <path d="M180 37H90V83M40 129V83H140V152M14 152V129H66V152M270 83H320V129M296 152V129H346V152M230 129H204V152"/>
    <path class="found" d="M180 14V37H270V83H230V129H256V152"/>
    for i, (x, y) in forebears key i { <circle cx={x} cy={y} r="6"/> }
    <circle class="found" cx="180" cy="14" r="7"/>
    <circle class="found blank" cx="270" cy="60" r="7"/>
    <circle class="found" cx="230" cy="106" r="7"/>
    <circle class="found" cx="256" cy="152" r="9"/>
  </svg>
}
