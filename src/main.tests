// Scenes run the real main on a simulated network, disk and clock.
import server/members
import server/password_reset
import server/scenarios
import ./account { joined }  // so that stet eval has it
import ./roles { Role }

// Starts the server and runs a scene.
pub fn play(scene: fn()) { scenarios.run(main, settings: base_settings(), scene) }

// Put any settings that the server needs here, as in "LIMIT=5".
fn base_settings() -> List<Text> {
  [
    "ADMIN_EMAIL=admin@example.com",
    "ADMIN_PASSWORD=a-password",
    "SMTP={scenarios.mail_relay_address("smtp")}",
    "MAIL_FROM=app@example.com",
    "SITE_URL=https://app.example",
  ]
}

// Like `play`, with a keeper at josé@example.com and an invitation to zoë@example.com, as an
// earlier build could have saved.
pub fn play_with_older_addresses(scene: fn()) {
  scenarios.run(
    main_with_older_addresses,
    settings: base_settings() + ["OLD_EMAIL=josé@example.com"],
    scene,
  )
}

fn main_with_older_addresses() -> u8 {
  save_older_addresses() catch e { panic("{e}") }
  main()
}

fn save_older_addresses() {
  with saved_state.Store = database.open(state.store_options) {
    members.add_admin_from_env_with(
      "OLD_EMAIL",
      "ADMIN_PASSWORD",
      database,
      Role.keeper.rank(),
      (draft, keeper) => {
        guest = password_reset.invite(
          edit draft.tx,
          "zoë@example.com",
          members.allowed_by_app(),
          database,
        )
        draft.state.names.insert(keeper.id, "José")
        draft.state.names.insert(guest.id, "Zoë")
      },
    )
  }
}
