// The form that adds a place.
import router
import widgets/toasts
import ../../src/account
import ../../src/places
import ./layout { Layout }
import ./sign_in { SignInForm }
import ./value_input { ValueInput }

view NewPlaceScreen() at "/add" in Layout {
  live me = await Server.account.me()

  <title>"Add a place"</title>

  // If her session ends, the form stays under the layout's sign-in, and keeps what she typed.
  if @me is none and not Server.session_ended { <SignInForm/> } else { <NewPlaceForm/> }
}

view NewPlaceForm() {
  <form
    class="card new-place"
    on.submit={
      id = await Server.places.add(form)
      toasts.show("It's listed. Your neighbors will be asked to check it.", kind: :success)
      router.push("/places/{id}")
    }
  >
    <hgroup>
      <h1>"Add a place"</h1>
      <p>
        "Give its name and kind, and whatever else you've seen for yourself. Read it over, since any change from here on takes two neighbors."
      </p>
    </hgroup>
    <ValueInput field={:title} name="title"/>
    <ValueInput field={:kind} name="kind"/>
    <ValueInput field={:address} name="address"/>
    <ValueInput field={:phone} name="phone"/>
    <ValueInput field={:hours} name="hours"/>
    <ValueInput field={:website} name="website"/>
    <ValueInput field={:entrance} name="entrance"/>
    <button class="primary">"Add to the directory"</button>
  </form>
}
