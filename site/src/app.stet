import site
import widgets/toasts
import ./home { Home }
import ./picnic { Picnic }
import ./play

const config = site.Config { base: "./" }

view Page() {
  if play.wanted is none {
    <Home/>
  } else if play.wanted == play.label {
    <Picnic key={play.label}/>
  }
  <toasts.ToastList/>
}
