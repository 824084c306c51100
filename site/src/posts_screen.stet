// The town's posts. Residents tick those that they would cover, and the secretary keeps the list.
import calls
import editing { Draft }
import icons { Icon }
import messages
import widgets/dialog
import ../../src/account
import ../../src/posts { Details, Listed, Post }
import ../../src/town
import ./common { FormButtons, FormDialog, Heading }
import ./layout { Field, Shell }

table Say                  | text: Literal? {
  title                    | `Posts`
  lead                     | `The posts that members take turns to hold.`
  lead_for_residents       | `Tick the posts that you would cover for someone abroad. Nothing is settled until you agree to a particular term.`
  rest(months: Int)        | `{months, plural, =0 {The assembly has chosen no rest between terms.} one {Whoever serves a term then rests for # month.} other {Whoever serves a term then rests for # months.}}`
  no_rest_yet              | `The rest period hasn''t been entered yet.`
  set_rest                 | `Set the rest period`
  no_posts                 | `No posts have been entered yet.`
  months(count: Int)       | `{count, plural, one {# month} other {# months}}`
  willing(count: Int)      | `{count, plural, =0 {Nobody would cover it yet} one {# resident would cover it} other {# residents would cover it}}`
  would_cover              | `I would cover this`
  add_title                | `Add a post`
  edit_title(name: Text)   | `Edit {name}`
  remove_title(name: Text) | `Remove {name}`
  ask_remove(name: Text)   | `Remove the post {name}?`
  name                     | `Name of the post`
  duties                   | `Duties`
  term_months              | `Months in a term`
  add                      | `Add`
  save                     | `Save`
  remove                   | `Remove`
}

Say is translated

view PostsScreen() at "/posts" in Shell {
  live me = await Server.account.me()
  live decisions = await Server.town.decisions()
  live start_day = await Server.town.start_day()
  live listed_posts = await Server.posts.list()
  live is_resident = @me.home == :in_town
  var is_adding = false

  <Heading title={say(:title)} lead={say(if @is_resident { :lead_for_residents } else { :lead })}>
    if @me.is_secretary {
      <button class="primary" on.click={@is_adding = true}>
        <Icon name={icons.plus}/>
        {say(:add_title)}
      </button>
    }
  </Heading>
  <div class="row notice">
    <Icon name={icons.moon}/>
    <p>
      <span>
        {say(if @decisions is some(chosen) { :rest(chosen.rest_months) } else { :no_rest_yet })}
      </span>
      if @start_day is some(day) { " " <span>{common.start_day_text(day)}</span> }
    </p>
    if @me.is_secretary { <a class="end" href="/town">{say(:set_rest)}</a> }
  </div>
  if @listed_posts.is_empty() { <p class="empty">{say(:no_posts)}</p> }
  <ul class="cards">
    for listed in @listed_posts key listed.post.id {
      <PostCard listed={listed} is_resident={@is_resident} is_secretary={@me.is_secretary}/>
    }
  </ul>
  if @is_adding { <NewPostDialog on.close={@is_adding = false}/> }
}

view PostCard(listed: Listed, is_resident: Bool, is_secretary: Bool) {
  live id = listed.post.id
  live details = listed.post.details

  // The box shows what's being saved until the server replies, and goes back if it refuses.
  live is_willing = Server.posts.set_willing.pending_for(@id)?.is_willing else listed.is_willing

  <li class="card" class.chosen={@is_willing}>
    <div class="row">
      <h2>{@details.name}</h2>
      <span class="badge end">{say(:months(@details.months))}</span>
    </div>
    <p class="duties">{@details.duties}</p>
    <div class="row">
      <small class="muted">{say(:willing(listed.willing_count))}</small>
      if is_secretary { <PostButtons post={listed.post}/> }
    </div>
    if is_resident {
      <label class="willing">
        <input
          type="checkbox"
          checked={@is_willing}
          on.change={Server.posts.set_willing(@id, checked)}
        />
        {say(:would_cover)}
      </label>
    }
  </li>
}

view PostButtons(post: Post) {
  live decision = calls.deciding_on(post)
  live name = post.details.name
  var is_editing = false

  action remove() {
    skip if running

    if await dialog.confirm(say(:ask_remove(@name)), accept: say(:remove), is_destructive: true) {
      await Server.posts.remove(@decision.seen)
    }
  }

  <div class="end">
    <button class="ghost icon" aria-label={say(:edit_title(@name))} on.click={@is_editing = true}>
      <Icon name={icons.pencil}/>
    </button>
    <button class="ghost icon" aria-label={say(:remove_title(@name))} on.click={remove()}>
      <Icon name={icons.trash}/>
    </button>
  </div>
  if @is_editing {
    <EditPostDialog post={post} on.close={@is_editing = false}/>
  }
}

view NewPostDialog(on.close) {
  var draft = Draft<Details>.blank()

  <FormDialog title={say(:add_title)} on.close={on.close()}>
    <form
      edits={edit @draft}
      key={1}
      on.submit={
        _ = await Server.posts.add(form)
        form.reset()
        on.close()
      }
    >
      <PostFields post={edit @draft}/>
      <FormButtons accept={say(:add)} on.cancel={on.close()}/>
    </form>
  </FormDialog>
}

view EditPostDialog(post: Post, on.close) {
  var draft = Draft.of(post.details)

  <FormDialog title={say(:edit_title(post.details.name))} on.close={on.close()}>
    <form
      edits={edit @draft}
      key={post.id}
      on.submit={
        await Server.posts.update(post.id, form)
        on.close()
      }
    >
      <PostFields post={edit @draft}/>
      <FormButtons accept={say(:save)} on.cancel={on.close()}/>
    </form>
  </FormDialog>
}

view PostFields(edit post: Draft<Details>) {
  <Field label={say(:name)} value={edit @post.name} required autocomplete="off" autofocus/>
  <div><label>{say(:duties)} <textarea value={edit @post.duties}></textarea></label></div>
  <Field label={say(:term_months)} inputmode="numeric" value={edit @post.months} required/>
}
