import ./play
import ./title { Title }

view Page() {
  <div class="storybook light">
    match play.stage {
      :title => <Title/>
      else => <h1>"Betrothal no. {play.number}"</h1>
    }
  </div>
}
