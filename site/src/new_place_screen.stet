// The form that adds a place.
import router
import widgets/dialog
import widgets/toasts
import ../../share/listing { Listing, already_listed }
import ../../src/account
import ../../src/places { NewPlace }
import ./layout { Layout }
import ./place_parts { ClosedBadge }
import ./receipt
import ./reporting { SealedNote }
import ./sign_in { SignInForm }
import ./value_input { ValueInput }

view NewPlaceScreen() at "/add" in Layout {
  live me = await Server.account.me()

  <title>"Add a place"</title>

  // If her session ends, the form stays under the layout's sign-in, and keeps what she typed.
  if @me is none and not Server.session_ended { <SignInForm/> } else { <NewPlaceForm/> }
}

view NewPlaceForm() {
  var offered: Listing? = none  // The listed place that she's being shown.

  // The offer has a step in the history, so that a phone's Back closes it and keeps her form.
  live is_at_offer = router.fragment() == "offer"

  task follow_back {
    run while not @is_at_offer

    @offered = none
  }

  fn close_offer() {
    @offered = none
    router.return_to("/add")
  }

  fn add(place: NewPlace) {
    id = await Server.places.add(place) catch error {
      if error.code != already_listed { fail error }
      @offered = (await Server.places.only_match(place)) else fail error
      router.step("/add#offer")
      return
    }

    toasts.show("It's listed. Your neighbors will be asked to check it.", kind: :success)
    router.push("/places/{id}")
  }

  fn add_details(shown_id: Text, place: NewPlace) {
    outcomes = await Server.places.add_details(shown_id, place) catch error {
      // The reason is shown on her form, and going back to that would scroll away from it.
      @offered = none
      router.replace("/add")
      fail error
    }

    receipt.keep(shown_id, outcomes)
    router.replace("/places/{shown_id}")
  }

  // allow(unchecked-edit): It starts blank, and a report overwrites nothing.
  <form
    class="card new-place"
    on.submit={
      if @offered is some(shown) { await add_details(shown.id, form) } else { await add(form) }
    }
  >
    <hgroup>
      <h1>"Add a place"</h1>
      <p>
        "Give its name and kind, and whatever else you've seen for yourself. Read it over, since any change from here on takes two neighbors."
      </p>
    </hgroup>
    <ValueInput field={:title} name="title"/>
    <ValueInput field={:kind} name="kind"/>
    <ValueInput field={:address} name="address"/>
    <ValueInput field={:phone} name="phone"/>
    <ValueInput field={:hours} name="hours"/>
    <ValueInput field={:website} name="website"/>
    <ValueInput field={:entrance} name="entrance"/>
    <button class="primary">"Add to the directory"</button>
    if @offered is some(shown) { <Offer place={shown} on.close={close_offer()}/> }
  </form>
}

// This is drawn inside the form, so its first button sends that again.
view Offer(place: Listing, on.close) {
  <dialog.AlertDialog aria-label="It's already listed" on.close={on.close()}>
    <div class="stack">
      // The focus starts here, so that the Enter which sent the form can't choose as well.
      <h2 tabindex="-1" autofocus>"It's already listed"</h2>
      <div class="quoted">
        <p><b>{place.title()}</b> " " <ClosedBadge place={place}/></p>
        <p>{place.value(:address) else "Its address isn't known yet."}</p>
      </div>
      <p>
        "Nothing has been saved yet. You can send each detail that you filled in as your report on this place, in place of any that you made before. A detail that's new or different is a correction."
      </p>
      <SealedNote what="a correction"/>
      <div class="choices">
        <button class="primary">"Add my details to it"</button>
        <button type="button" on.click={on.close()}>"Back to my form"</button>
      </div>
    </div>
  </dialog.AlertDialog>
}
