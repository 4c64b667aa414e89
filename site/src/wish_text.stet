// A wish, as both its owner and their giver see it.
import icons { Icon }
import ../../src/wishes { WishDetails }

pub view WishText(wish: WishDetails) {
  <div class="wish">
    <p>
      <strong>{wish.title}</strong>
      if wish.is_favorite {
        <span class="badge warning"><Icon name={icons.star}/>"Top wish"</span>
      }
    </p>
    if not wish.hint.is_blank() { <p class="muted">{wish.hint}</p> }
    if not wish.link.is_empty() and safe_href(wish.link) is some(link) {
      <a href={link} target="_blank" rel="noopener noreferrer">
        {link.host_and_port()}<Icon name={icons.external_link}/>
      </a>
    } else if not wish.link.is_empty() {
      <p class="muted">{wish.link}</p>
    }
  </div>
}
