import test_tabs { open_tab }
import server/scenarios
import ../support/accounts { consultant, sign_in_by_form, signed_in }
import ../support/scenes { play }

test "signing in takes the right password, which its owner can change" with scenarios, test_tabs {
  play(() => {
    (_, tab) = (consultant("ann"), open_tab("/"))
    sign_in_by_form(tab, "ann", "a-wrong-one")
    expect tab.is_visible("Those details don't match an account.")
    sign_in_by_form(tab, "ann", "a-password")
    tab.visit("/account")
    tab.type("Current password", "a-password")
    tab.type("New password", "another-password")
    tab.click("Change password")
    expect tab.is_visible("Your password has been changed.")
  })
}

test "the first partner gives their name, and signing out clears every tab"
    with scenarios, test_tabs {
  play(() => {
    tab = signed_in("pat").open_tab("/account")
    tab.type("Name", "Pat Okafor")
    tab.click("Change name")
    expect tab.has_text("Account menu", "Pat Okafor")

    other = open_tab("/")
    sign_in_by_form(other, "pat", "a-password")
    second = open_tab("/people")
    other.click("Account menu")
    other.click("Sign out")
    expect second.is_visible("Sign in") and not second.is_visible("pat@example.com")
  })
}
