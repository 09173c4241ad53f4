// The title, and the choice of roof and weather.
import icons { Icon }
import ../address
import ../play
import ../rules/generator { Roof, Weather }
import ../saves
import ./help { Help }

pub view Masthead() {
  live is_todays = play.roof.number == address.todays_number

  <header>
    <h1><span class="better">"Better, "</span><span class="worse">"Worse, "</span>"Hold It"</h1>
    <p class="roof">
      if @is_todays {
        "Today's roof, no. {play.roof.number}"
      } else {
        "Roof no. {play.roof.number} · "
        <a href={address.link(Roof { ..play.roof, number: address.todays_number })}>"Today's"</a>
      }
    </p>
    <nav aria-label="Weather">
      for weather in Weather.all { <WeatherLink roof={Roof { ..play.roof, weather }}/> }
    </nav>
    <button class="ghost" on.click={play.visit_random_roof()}>
      <Icon name={icons.shuffle}/>"New roof"
    </button>
    <Help/>
  </header>
}

view WeatherLink(roof: Roof) {
  live stars = saves.awards_on(roof).size

  <a href={address.link(roof)} aria-current={if roof == play.roof { "page" }}>
    {roof.weather.title}
    if @stars > 0 { <small>" {@stars}★"</small> }
  </a>
}
