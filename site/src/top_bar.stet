// The title, and the ways to choose another cake.
import icons { Icon }
import widgets/menus { CheckboxItem, Menu, MenuItem }
import widgets/tabs { Tabs }
import ./address
import ./baker { Order, Tin }
import ./calendar
import ./help { HowToPlay }
import ./shelf { Shelf }
import ./sound

pub view TopBar() {
  var is_helping = false

  order = address.order

  <header>
    <h1>"Pour a Word of " <em>"Glaze"</em></h1>
    <Tabs
      id="tins"
      aria-label="Size of cake"
      items={Tin.all}
      selected={order.tin}
      on.select={address.go_to(Order { ..order, tin: value })}
    >
      view label(tin) { {tin.label} }
    </Tabs>
    <CakeMenu/>
    <button
      class="ghost icon"
      aria-label="How to play"
      data-tip="How to play"
      on.click={@is_helping = true}
    >
      <Icon name={icons.circle_question_mark}/>
    </button>
    if @is_helping { <HowToPlay on.close={@is_helping = false}/> }
  </header>
}

view CakeMenu() {
  var is_browsing = false

  number = address.order.number

  <Menu id="cakes" class="ghost">
    view label() {
      if number == address.today { "Today" } else { "No. {number}" }
      <Icon name={icons.chevron_down}/>
    }
    <MenuItem on.click={address.go_to_today()}>
      <Icon name={icons.calendar}/>"Today's cake"
    </MenuItem>
    <MenuItem on.click={address.go_to_number(calendar.following(number))}>
      <Icon name={icons.arrow_right}/>"Next cake"
    </MenuItem>
    <MenuItem on.click={address.go_to_number(calendar.surprise())}>
      <Icon name={icons.dices}/>"Surprise me"
    </MenuItem>
    <MenuItem on.click={@is_browsing = true}><Icon name={icons.cake}/>"My cakes"</MenuItem>
    <CheckboxItem checked={sound.is_on} on.click={sound.toggle()}>
      <Icon name={icons.volume_2}/>"Sound"
    </CheckboxItem>
  </Menu>
  if @is_browsing { <Shelf on.close={@is_browsing = false}/> }
}
