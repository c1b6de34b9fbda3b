// The frame around the screens that need an account.
import avatar { Avatar }
import icons { Icon }
import router
import widgets/dialog
import widgets/toasts
import ../../src/account
import ../../src/introductions
import ./layout { Layout }

pub view Shell(children: view()) in Layout {
  live name = await Server.account.my_name()
  live is_connector = await Server.account.is_connector()
  live waiting = await Server.introductions.waiting_count()
  live has_sent = await Server.introductions.has_sent()

  task live { await Server.follow_changes() }

  <div class="shell side">
    <header>
      <a class="brand" href="/"><Icon name={icons.handshake}/>"Ask Them First"</a>
      <nav>
        <NavLink to="">
          <Icon name={icons.inbox}/>
          "Inbox"
          if @waiting > 0 { <span class="badge count">"{@waiting}"</span> }
        </NavLink>
        if @is_connector or @has_sent {
          <NavLink to="proposals"><Icon name={icons.send}/>"Proposals"</NavLink>
        }
        if @is_connector {
          <NavLink to="members"><Icon name={icons.users}/>"Members"</NavLink>
        }
        <NavLink to="preferences"><Icon name={icons.sliders_horizontal}/>"Preferences"</NavLink>
        if @is_connector {
          <NavLink to="people"><Icon name={icons.user_plus}/>"Accounts"</NavLink>
        }
      </nav>
      <div class="row whoami">
        <a href="/account" aria-label="Your account">
          <Avatar name={@name}/>
          <span class="wide-only">{@name}</span>
        </a>
        <button class="ghost small" on.click={Server.sign_out("/")}>"Sign out"</button>
      </div>
    </header>
    <main class="flow">children()</main>
  </div>
  <dialog.ConfirmDialog/>
  <toasts.ToastList/>
}

// `to` is the first segment of a screen's path.
view NavLink(to: Str, children: view()) {
  live is_current = (router.segments().first() else "") == to
  live address: Href = if to.is_empty() { "/" } else { "/{to}" }  // A link's hole can't be empty.

  <a href={@address} aria-current={if @is_current { "page" }}>
    children()
  </a>
}
