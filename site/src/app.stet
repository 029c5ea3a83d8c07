// The page. Each screen is a view with an address, in one of the files that's imported here.
import calls { CallError }
import site
import ./layout { Entrance, Layout }
import ./account_screen
import ./floor_screen
import ./lanes_screen
import ./load_form
import ./load_screen
import ./loads_screen
import ./people_screen
import ./replan_screen
import ./reset_screens
import ./sign_in { SignInForm }
import ./trucks_screen

const config = site.Config {}

// This takes a screen's place if there's no such address, or if a query that the screen awaits is
// refused.
view ErrorPage(error: CallError) at else in Layout {
  // If a session has just ended, the layout is already offering a sign-in.
  if error.kind is :signed_out and not Server.session_ended {
    <Entrance><SignInForm/></Entrance>
  } else {
    <div class="empty">
      <h1>{error.message}</h1>
      <a href="/">"Go to the floor plan"</a>
    </div>
  }
}
