// The secretary's forms for recording whom the assembly has named, now or in the past.
import calls
import messages
import router
import time { Date }
import widgets/toasts
import ../../share/calendar
import ../../src/naming
import ../../src/posts
import ../../src/roll
import ./common { FormButtons, FormDialog }
import ./layout { Field }
import ./person_forms { PersonPicker }

table Say                | text: Literal? {
  title                  | `Name someone to a post`
  how_it_works           | `Someone who lives in town is put down to serve in person. Someone abroad can then arrange a stand-in.`
  post                   | `Post`
  choose                 | `Choose a post`
  holder                 | `Who was named`
  first                  | `First day`
  last                   | `Last day`
  book_title             | `Copy a term from the book`
  too_late(day: Date)    | `The book only takes a term that has ended, and that began before {day, date, long}.`
  book_is_for(day: Date) | `For a term that has ended, and that began before {day, date, long}. It counts toward credit and rest.`
  server                 | `Who stood in, if anyone`
  copy_term              | `Add to the history`
  copied                 | `The term is in the history.`
  record                 | `Record the naming`
}

Say is translated

pub view NamingDialog(on.close) {
  live entries = Server.roll.list()

  <FormDialog title={say(:title)} on.close={on.close()}>
    <p class="muted">{say(:how_it_works)}</p>
    // allow(unchecked-edit): this adds a term, and its fields start empty.
    <form
      on.submit={
        id = await Server.naming.name_holder(form)
        router.push("/terms/{id}")
      }
    >
      <TermFields entries={@entries else []}/>
      <FormButtons accept={say(:record)} on.cancel={on.close()}/>
    </form>
  </FormDialog>
}

pub view BookDialog(start_day: Date, on.close) {
  live entries = Server.roll.list()

  <FormDialog title={say(:book_title)} on.close={on.close()}>
    <p class="muted">{say(:book_is_for(start_day))}</p>
    // allow(unchecked-edit): this adds a term, and its fields start empty.
    <form
      on.submit={
        _ = await Server.naming.copy_from_book(form) catch e {
          if e.code != "too_late_for_the_book" { fail e }
          fail calls.CallError { ..e, message: say(:too_late(start_day)) }
        }

        toasts.show(say(:copied), kind: :success)
        on.close()
      }
    >
      <TermFields entries={@entries else []}/>
      <PersonPicker
        label={say(:server)}
        name="server_id"
        entries={@entries else []}
        is_required={false}
      />
      <FormButtons accept={say(:copy_term)} on.cancel={on.close()}/>
    </form>
  </FormDialog>
}

view TermFields(entries: [roll.Entry]) {
  live listed = Server.posts.list()
  live choices = (@listed else []).map(it => it.post)
  var post_id = ""
  var first: Date? = none
  var last: Date? = none
  var is_last_typed = false

  fn suggest_last_day() {
    if @is_last_typed { return }
    post = @choices.first_where(post => post.id == @post_id) else return
    @last = calendar.last_day_of(post.details.months, @first else return)
  }

  <div>
    <label>
      {say(:post)}
      <select name="post_id" value={edit @post_id} on.change={suggest_last_day()} required>
        <option value="">{say(:choose)}</option>
        for post in @choices { <option value={post.id}>{post.details.name}</option> }
      </select>
    </label>
  </div>
  <PersonPicker label={say(:holder)} name="holder_id" entries={entries}/>
  <div class="pair">
    <Field
      label={say(:first)}
      name="first"
      type="date"
      value={edit @first}
      on.change={suggest_last_day()}
      required
    />
    <Field
      label={say(:last)}
      name="last"
      type="date"
      value={edit @last}
      on.input={@is_last_typed = @last is not none}
      required
    />
  </div>
}
