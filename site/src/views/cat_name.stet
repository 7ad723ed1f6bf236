// A cat's name, which the ranger can change.
import icons { Icon }
import ../changes
import ../desk
import ../naming { given_name }
import ../profile { Profile }

pub view CatName(cat: Profile) {
  var draft: Text? = none

  if @draft is some(draft) {
    <form
      on.submit={
        changes.name_cat(cat.members, draft)
        @draft = none
      }
      on.keydown.escape={@draft = none}
    >
      <input
        aria-label="New name"
        placeholder={cat.name}
        maxlength="40"
        autofocus
        value={edit draft}
      />
      <button class="small primary">"Save"</button>
    </form>
  } else {
    <header>
      <h3>{cat.name}</h3>
      <button
        class="ghost icon small"
        aria-label="Rename {cat.name}"
        on.click={@draft = given_name(desk.casebook, cat.members) else ""}
      >
        <Icon name={icons.pencil}/>
      </button>
    </header>
  }
}
