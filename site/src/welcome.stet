// What someone sees before they've signed in.
import icons { Icon }
import ./sign_in { SignInForm }

pub view Welcome() {
  <main>
    <div class="pitch">
      <div class="house" aria-hidden="true">
        for window in 0..12 { <span class.lit={window is 1 | 4 | 6 | 9}></span> }
      </div>
      <p class="name">"What would fill this apartment?"</p>
      <p class="lead">"Everyone who walked away has already told you."</p>
      <ol>
        <li>
          <Icon name={icons.clipboard_list}/>
          "Agents log what each visitor would pay, and what put them off."
        </li>
        <li>
          <Icon name={icons.sliders_horizontal}/>
          "Landlords try a rent and some fixes, and see how many come back."
        </li>
        <li>
          <Icon name={icons.phone}/>"Saving that offer gives the agent a list of whom to call."
        </li>
      </ol>
    </div>
    <div class="door"><SignInForm/></div>
  </main>
}
