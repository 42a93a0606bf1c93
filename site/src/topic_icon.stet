import icons { Icon }
import ./rules/contract { Topic }

pub view TopicIcon(topic: Topic) {
  match topic {
    :altitude => <Icon name={icons.mountain}/>
    :rain => <Icon name={icons.droplet}/>
    :inheritance => <Icon name={icons.crown}/>
    :shadow => <Icon name={icons.sun}/>
    :moorings => <Icon name={icons.link}/>
    :helm => <Icon name={icons.sailboat}/>
  }
}
