{
  "abroad: Lives abroad": "Vive en el extranjero",
  "abroad: Now lives abroad": "Ahora vive en el extranjero",
  "accounts: Accounts and roles": "Cuentas y funciones",
  "add: Add": "Agregar",
  "add: Add a person": "Agregar a una persona",
  "add_title: Add a person": "Agregar a una persona",
  "add_title: Add a post": "Agregar un cargo",
  "added: {name} is on the roll.": "{name} ya está en el padrón.",
  "adds: Add {count, number} days to this term?": "¿Agregar {count, number} días a este periodo?",
  "admin: Admin": "Administración",
  "again: Sign in again": "Vuelve a entrar",
  "agree: Agree": "Aceptar",
  "agreed_on: Agreed {day}": "Aceptó el {day}",
  "all: All ({count})": "Todos ({count})",
  "all_clear: Nothing is waiting for your answer.": "Nada espera tu respuesta.",
  "all_covered: Every term is covered.": "Todos los periodos están cubiertos.",
  "already_listed: Already on the roll": "Ya está en el padrón",
  "already_open: Request open": "Solicitud abierta",
  "app_name: Standing In Back Home": "Suplencias del Pueblo",
  "approve: Approve": "Aprobar",
  "approved: Approved": "Aprobada",
  "arrangements: Arrangements": "Suplencias",
  "ask: Ask": "Pedirle",
  "ask_disable: Disable {email}?": "¿Desactivar {email}?",
  "ask_make: Give {email} the role {role}?": "¿Dar a {email} la función de {role}?",
  "ask_name: Ask {name}": "Pedirle a {name}",
  "ask_remove: Remove the post {name}?": "¿Quitar el cargo {name}?",
  "ask_remove: Remove {name} from the roll?": "¿Quitar a {name} del padrón?",
  "ask_serve: Will {name} serve in person?": "¿{name} servirá en persona?",
  "ask_unlink: Unlink {email} from {name}?": "¿Desvincular {email} de {name}?",
  "asking_is_agreeing: By asking, you agree to their standing in on these days. It counts once they and the secretary agree too.": "Al pedirlo, aceptas que te supla en estos días. Valdrá cuando también acepten esa persona y la secretaría.",
  "awaits: Waiting for {name}": "Espera a {name}",
  "awaits_secretary: Waiting for the secretary": "Espera a la secretaría",
  "awaits_you: Waiting for you": "Te toca responder",
  "back: Back": "Volver",
  "book_is_for: For a term that has ended, and that began before {day, date, long}. It counts toward credit and rest.": "Para un periodo que ya terminó y que empezó antes del {day, date, long}. Cuenta como cargo cumplido y para el descanso.",
  "book_title: Copy a term from the book": "Copiar un periodo del libro",
  "call_off: Call it off": "Deshacer el acuerdo",
  "cancel: Cancel": "Cancelar",
  "cannot_offer: You can''t stand in. {why}.": "No puedes suplir. {why}.",
  "cannot_serve: It can''t be served in person. {why}.": "No se puede servir en persona. {why}.",
  "cannot_serve: {name} can''t serve as things stand. {why}.": "Por ahora {name} no puede servir. {why}.",
  "change: Edit": "Editar",
  "change_password: Change password": "Cambiar la contraseña",
  "changed: Your password has been changed.": "Se cambió tu contraseña.",
  "check_first: Make sure that {email} is really theirs. Its owner will be able to agree to arrangements in their name.": "Asegúrate de que {email} de verdad es suyo. Quien lo use podrá aceptar suplencias en su nombre.",
  "choose: Choose a password": "Elige una contraseña",
  "choose: Choose a post": "Elige un cargo",
  "choose_posts: Choose posts": "Elegir cargos",
  "code: Code": "Código",
  "code_sent: We''ve emailed you a code.": "Te enviamos un código por correo.",
  "commitments: Your terms": "Tus periodos",
  "copied: The term is in the history.": "El periodo ya está en el historial.",
  "copy_from_book: Copy from the book": "Copiar del libro",
  "copy_term: Add to the history": "Agregar al historial",
  "corrections: Corrections": "Correcciones",
  "could_cover: You could stand in": "Podrías suplir",
  "could_cover_lead: These holders are abroad, and you''re free and rested for their terms, or for the days shown.": "Estos titulares están en el extranjero, y tú estás libre y con el descanso cumplido para sus periodos, o para las fechas indicadas.",
  "could_offer: You could stand in for {days}.": "Podrías suplir en estas fechas: {days}.",
  "could_serve: It could be served in person for {days}.": "Se podría servir en persona en estas fechas: {days}.",
  "covered: {served, number} of {counted, plural, one {# day} other {# days}} covered.": "{served, number} de {counted, plural, one {# día cubierto} other {# días cubiertos}}.",
  "create: Create an account": "Crear una cuenta",
  "credit: Credit": "Reconocimiento",
  "credited: Credited": "Cumplido",
  "credits: Posts credited": "Cargos cumplidos",
  "credits: {count, plural, =0 {No posts credited yet} one {# post credited} other {# posts credited}}": "{count, plural, =0 {Aún sin cargos cumplidos} one {# cargo cumplido} other {# cargos cumplidos}}",
  "cut_short: The last day for {name} was changed to {last, date, medium}.": "El último día de {name} se cambió al {last, date, medium}.",
  "cut_short: {name} stops early": "{name} termina antes",
  "days_served: {served, number} of {counted, plural, one {# day} other {# days}} served": "{served, number} de {counted, plural, one {# día servido} other {# días servidos}}",
  "decline: Decline": "Rechazar",
  "disable: Disable": "Desactivar",
  "disabled: Disabled": "Desactivada",
  "document: Standing In Back Home": "Suplencias del Pueblo",
  "done: Done": "Listo",
  "duties: Duties": "Obligaciones",
  "edit_title: Edit this person": "Editar a esta persona",
  "edit_title: Edit {name}": "Editar {name}",
  "email: Email": "Correo",
  "email: Their email": "Su correo",
  "empty: No term has begun yet.": "Aún no empieza ningún periodo.",
  "enable: Enable": "Activar",
  "ended: Your session has ended.": "Tu sesión terminó.",
  "ends_on: The term now ends on {day, date, medium}. It can''t be moved back afterwards.": "Ahora el periodo termina el {day, date, medium}. Una vez pospuesto, no se puede adelantar.",
  "find: Find a stand-in": "Buscar suplente",
  "find: Find on the roll": "Buscar en el padrón",
  "first: First day": "Primer día",
  "for_holder: {post}, for {holder}": "{post}, por {holder}",
  "forgot: Forgot your password?": "¿Olvidaste tu contraseña?",
  "free: Free": "Libre",
  "free: Free and rested for all of the days": "Libres y descansados para todas las fechas",
  "free: {count, plural, =0 {No willing resident is} one {# willing resident is} other {# willing residents are}} free for all of the days.": "{count, plural, =0 {Nadie que lo cubriría está libre} one {# persona que lo cubriría está libre} other {# personas que lo cubrirían están libres}} para todas las fechas.",
  "free_for: Free for {days}": "Libre en estas fechas: {days}",
  "from_book: Copied from the town''s book.": "Copiado del libro del pueblo.",
  "from_book: From the book": "Del libro",
  "from_now: A change applies from now on. What is already settled stays as it is.": "Un cambio vale de ahora en adelante. Lo ya acordado queda como está.",
  "gets_credit: Gets the credit when the term ends, if more than half of it was served.": "El cargo le contará al terminar el periodo, si se sirvió más de la mitad.",
  "give_up: Give up {days}": "Ceder {days}",
  "go_home: Go to the first page": "Ir al inicio",
  "go_on: Record it anyway": "Registrarla de todos modos",
  "held: Named to": "Nombramientos",
  "hello: Hello, {name}": "Hola, {name}",
  "history: History": "Historial",
  "holder: Holder": "Titular",
  "holder: Who was named": "A quién se nombró",
  "home: Home": "Inicio",
  "home: Residence": "Residencia",
  "how_it_works: Someone who lives in town is put down to serve in person. Someone abroad can then arrange a stand-in.": "Quien vive en el pueblo queda anotado para servir en persona. Quien vive en el extranjero puede buscar suplente.",
  "in_person: In person": "En persona",
  "in_person: Served in person": "Sirve en persona",
  "in_person: {post}, in person": "{post}, en persona",
  "in_town: Lives in town": "Vive en el pueblo",
  "invite: Invite by email": "Invitar por correo",
  "invite: Send the invitation": "Enviar la invitación",
  "invite_hint: They get a link to choose a password, and can then answer for themselves.": "Recibirá un enlace para elegir contraseña, y luego podrá responder por su cuenta.",
  "invite_title: Invite {name}": "Invitar a {name}",
  "invited: Invited": "Con invitación",
  "invited: The invitation is on its way.": "La invitación va en camino.",
  "is_public: Every member can read a correction, with its reason and your name.": "Todo el padrón puede leer una corrección, con su motivo y tu nombre.",
  "is_set: Your password has been set.": "Tu contraseña quedó guardada.",
  "join: Join": "Registrarme",
  "joined: You''ve joined": "Ya te registraste",
  "knows_post: Knows the post": "Conoce el cargo",
  "lapsed: Not agreed in time": "No se acordó a tiempo",
  "last: Last day": "Último día",
  "last_day: Their last day": "Su último día",
  "last_served: Last served in {month}": "Sirvió por última vez en {month}",
  "lead: Named to a post while you''re far away? Find a neighbor who will serve the term for you.": "¿Te nombraron para un cargo y estás lejos? Encuentra a un paisano que lo sirva por ti.",
  "lead: Secretaries keep the records and approve arrangements. Admins also give out roles, and can demote or disable each other.": "La secretaría lleva los registros y aprueba las suplencias. La administración además asigna funciones, y sus integrantes pueden quitárselas o desactivarse entre sí.",
  "lead: The credit goes to whoever was named, and the rest period to whoever served.": "El cargo le cuenta a quien fue nombrado, y el descanso le toca a quien sirvió.",
  "lead: The posts that members take turns to hold.": "Los cargos que la gente del pueblo ocupa por turnos.",
  "lead: The town''s roll, at home and abroad.": "La gente del pueblo, en casa y en el extranjero.",
  "lead: Who has been named, and who is serving, now and in the time to come.": "A quién se nombró y quién sirve, ahora y más adelante.",
  "lead: Whoever serves a term rests before serving another. A holder who had a stand-in needs no rest.": "Quien sirve un periodo descansa antes de servir otro. El titular que tuvo suplente no necesita descanso.",
  "lead_for_residents: Tick the posts that you would cover for someone abroad. Nothing is settled until you agree to a particular term.": "Marca los cargos que cubrirías por alguien que está en el extranjero. No te comprometes hasta que aceptes un periodo concreto.",
  "leave: Continue as a visitor": "Seguir como visitante",
  "let_in: Let them in": "Dejar entrar",
  "link: Find on the roll": "Buscar en el padrón",
  "make: Make {role}": "Pasar a {role}",
  "member: Member": "Miembro",
  "message: A message (optional)": "Un mensaje (opcional)",
  "months: Months of rest": "Meses de descanso",
  "months: {count, plural, one {# month} other {# months}}": "{count, plural, one {# mes} other {# meses}}",
  "move_last_day: Move the last day": "Posponer el último día",
  "moved: The term''s last day was moved from {from, date, medium} to {to, date, medium}.": "El último día del periodo se pospuso del {from, date, medium} al {to, date, medium}.",
  "my_turn: Waiting for your answer": "Esperan tu respuesta",
  "name: Full name": "Nombre completo",
  "name: Name": "Nombre",
  "name: Name of the post": "Nombre del cargo",
  "name_someone: Name someone": "Nombrar a alguien",
  "named: Named": "Titular",
  "named: Named to a term of their own, through {last, date, medium}": "Tiene su propio nombramiento, hasta el {last, date, medium}",
  "named_to: You''ve been named {post}": "Te nombraron: {post}",
  "needed: Someone is needed for {days}.": "Falta quien sirva en estas fechas: {days}.",
  "needs_someone: Needs someone to serve": "Falta quien sirva",
  "needs_stand_in: Needs a stand-in": "Necesita suplente",
  "never_served: Hasn''t served before": "No ha servido antes",
  "new_last_day: The new last day": "Nuevo último día",
  "new_link: Get a new link": "Pedir otro enlace",
  "new_password: New password": "Contraseña nueva",
  "no_credit: No credit": "No cumplido",
  "no_posts: No posts have been entered yet.": "Aún no se anota ningún cargo.",
  "no_rest_yet: The rest period hasn''t been entered yet.": "Aún no se anota el tiempo de descanso.",
  "no_terms: Nobody has been named to a coming term.": "No hay nombramientos para los próximos periodos.",
  "no_undo: A correction can''t be undone.": "Una corrección no se puede deshacer.",
  "nobody: Nobody": "Nadie",
  "nobody: Nobody is on the roll yet.": "Aún no hay nadie en el padrón.",
  "nobody_free: None of the residents who would cover this post is free and rested for all of the days. The others can see the term, and may still offer.": "Nadie de quienes cubrirían este cargo está libre y descansado para todas las fechas. Los demás pueden ver el periodo y todavía pueden ofrecerse.",
  "nobody_served: Nobody served": "Nadie sirvió",
  "nobody_stays: Nobody is down for the last day, so the added days will need someone.": "No hay nadie anotado para el último día, así que faltará quien sirva los días agregados.",
  "nobody_yet: Nobody yet": "Nadie todavía",
  "not_free: Willing, but not free": "Dispuestos, pero no libres",
  "not_free: {name} is no longer free": "{name} ya no está libre",
  "not_linked: Not on the roll": "Fuera del padrón",
  "not_listed: New to the roll": "Aún no está",
  "not_yet: Hasn''t agreed": "No ha aceptado",
  "nothing_yet: No terms yet.": "Aún no tiene periodos.",
  "offer: Offer to stand in": "Ofrecerme como suplente",
  "offering_is_agreeing: By offering, you agree to serve for {name} on these days, and to rest afterwards. It counts once they and the secretary agree too.": "Al ofrecerte, aceptas servir por {name} en estos días y descansar después. Valdrá cuando también acepten esa persona y la secretaría.",
  "old_password: Current password": "Contraseña actual",
  "only_agreed: {name} stands in for just the days that were agreed, so the added days will need someone.": "{name} suple solo los días que se acordaron, así que faltará quien sirva los días agregados.",
  "only_three: Only the holder, the stand-in and the secretary can see these.": "Solo las ven el titular, el suplente y la secretaría.",
  "order: Those who have gone longest without serving come first.": "Primero van quienes llevan más tiempo sin servir.",
  "pagination_next: Next page": "Página siguiente",
  "pagination_number: {page, number}": "{page, number}",
  "pagination_page: Page {page, number}": "Página {page, number}",
  "pagination_pages: Pages": "Páginas",
  "pagination_previous: Previous page": "Página anterior",
  "part_struck: The service of {name} for {days} was struck out.": "Se anuló el servicio de {name} en estas fechas: {days}.",
  "partly_free: Free for some of the days": "Libres para algunas fechas",
  "partly_free: {count, plural, =0 {None is} one {# is} other {# are}} free for just some of them.": "{count, plural, =0 {Nadie está libre} one {# está libre} other {# están libres}} solo para algunas.",
  "password: Password": "Contraseña",
  "person: Person on the roll": "Persona del padrón",
  "person_renamed: The name of {from} was changed to {to}.": "El nombre de {from} se cambió a {to}.",
  "phone: Phone or WhatsApp": "Teléfono o WhatsApp",
  "place: Your city or neighborhood": "Tu ciudad o barrio",
  "post: Post": "Cargo",
  "post_renamed: The name of the post {from} was changed to {to}.": "El nombre del cargo {from} se cambió a {to}.",
  "posts: Enter the posts": "Anota los cargos",
  "posts: Posts": "Cargos",
  "pulled_out: {name} said no": "{name} dijo que no",
  "reach_you: How to reach you": "Cómo localizarte",
  "reason: Reason": "Motivo",
  "reason: Reason: {words}": "Motivo: {words}",
  "record: Record the correction": "Registrar la corrección",
  "record: Record the naming": "Registrar el nombramiento",
  "refuse: Turn down": "No aprobar",
  "refused: Ended by the secretary": "Cerrada por la secretaría",
  "remove: Remove": "Quitar",
  "remove_title: Remove {name}": "Quitar {name}",
  "rest: Resting": "En descanso",
  "rest: {months, plural, =0 {The assembly has chosen no rest between terms.} one {Whoever serves a term then rests for # month.} other {Whoever serves a term then rests for # months.}}": "{months, plural, =0 {La asamblea decidió que no hay descanso entre periodos.} one {Quien sirve un periodo descansa después # mes.} other {Quien sirve un periodo descansa después # meses.}}",
  "rest_period: Enter the town''s name and the rest period": "Anota el nombre del pueblo y el tiempo de descanso",
  "resting: Resting": "En descanso",
  "resting: Resting through {last, date, medium}": "En descanso hasta el {last, date, medium}",
  "rests_until: Then rests through {day, date, medium}.": "Después descansa hasta el {day, date, medium}.",
  "roll: People": "Padrón",
  "roll: Put people on the roll": "Agrega personas al padrón",
  "save: Save": "Guardar",
  "saved: The rest period is saved.": "Se guardó el tiempo de descanso.",
  "saved: Your details are saved.": "Se guardaron tus datos.",
  "secretary: Secretary": "Secretaría",
  "sections: Sections": "Secciones",
  "see_term: See the term": "Ver el periodo",
  "send: Send a link": "Enviar un enlace",
  "send: Send the offer": "Enviar el ofrecimiento",
  "send: Send the request": "Enviar la solicitud",
  "sent: If that address has an account, a link is on its way. We send at most one every ten minutes. If your invitation has expired, ask to be invited again.": "Si ese correo tiene cuenta, el enlace va en camino. Enviamos como mucho uno cada diez minutos. Si tu invitación venció, pide que te inviten de nuevo.",
  "sent: You''ve asked {name}.": "Ya se lo pediste a {name}.",
  "serve: Serve in person": "Servir en persona",
  "served: Served": "Sirvió",
  "served: Service and rest": "Servicio y descanso",
  "server: Who stood in, if anyone": "Quién suplió, si hubo suplente",
  "serves_soon: Serves from {first, date, medium}, with no time to rest first": "Sirve desde el {first, date, medium}, sin tiempo para descansar antes",
  "service: Days of service: {days}": "Días de servicio: {days}",
  "service_struck: The service of {name} was struck out.": "Se anuló el servicio de {name}.",
  "serving: Serves": "Sirve",
  "serving: Serving": "En servicio",
  "serving: Serving another term, through {last, date, medium}": "Sirve otro periodo, hasta el {last, date, medium}",
  "serving_means: The rest period that follows will be theirs, and any open requests that this rules out will end.": "Le tocará el descanso posterior, y se cerrarán las solicitudes abiertas que ya no sean posibles.",
  "set_password: Set password": "Guardar la contraseña",
  "set_rest: Set the rest period": "Fijar el tiempo de descanso",
  "set_up: Set up the town''s records": "Prepara los registros del pueblo",
  "short_by: {count, plural, one {# more is} other {# more are}} needed for the credit.": "{count, plural, one {Falta # más} other {Faltan # más}} para que cuente como cargo cumplido.",
  "short_of_rest: Settled without a full rest": "Acordados sin descanso completo",
  "short_of_rest: This was settled, but by the records as they are now, {name} starts it without a full rest.": "Esto ya se acordó, pero según los registros actuales, {name} empieza sin su descanso completo.",
  "short_of_rest_lead: These were settled before the rest period or the history changed. They stand unless you correct them.": "Se acordaron antes de que cambiara el tiempo de descanso o el historial. Siguen en pie salvo que los corrijas.",
  "sign_in: Sign in": "Entrar",
  "sign_in: Sign in with it": "Entrar con ella",
  "sign_in_again: Sign in again": "Vuelve a entrar",
  "sign_out: Sign out": "Salir",
  "stand_in: Served by a stand-in": "Sirve un suplente",
  "stand_in: Stand-in": "Suplente",
  "stand_in: Stand-in: {names}": "Suplente: {names}",
  "stand_in_abroad: A stand-in now lives abroad": "Un suplente ahora vive en el extranjero",
  "stand_in_abroad_lead: They are still down to serve, until someone ends their service.": "Sigue anotado para servir, hasta que alguien termine su servicio.",
  "start_day: The town''s start day is {day, date, long}.": "El día de inicio del pueblo es el {day, date, long}.",
  "stays_on: {name} stays on through the new last day, and rests after it. Any open requests that this rules out will end.": "{name} sigue sirviendo hasta el nuevo último día, y descansa después. Se cerrarán las solicitudes abiertas que ya no sean posibles.",
  "step_agree: You both agree, and the secretary approves.": "Los dos aceptan, y la secretaría aprueba.",
  "step_back: I need a stand-in after all": "Al final sí necesito suplente",
  "step_credit: You get the credit, and they get the rest period.": "El cargo te cuenta a ti, y el descanso es para quien sirvió.",
  "step_find: See who is willing, free and rested.": "Mira quién está dispuesto, libre y descansado.",
  "still_needed: Someone is still needed for {days}.": "Aún falta quien sirva en estas fechas: {days}.",
  "stood_in: Terms as a stand-in": "Periodos como suplente",
  "strike_service: {name} doesn''t serve at all": "{name} no presta el servicio",
  "strike_term: Strike out this term": "Anular este periodo",
  "superseded: Some days covered in another way": "Algunos días se cubrieron de otra forma",
  "table_ascending: {column}, ascending": "{column}, ascendente",
  "table_blank: (blank)": "(vacío)",
  "table_clear_filters: Clear filters": "Quitar filtros",
  "table_clear_selection: Clear selection": "Quitar la selección",
  "table_columns: Columns": "Columnas",
  "table_descending: {column}, descending": "{column}, descendente",
  "table_filter: Filter by {column}": "Filtrar por {column}",
  "table_filter_in_use: Filter by {column} ({count, number})": "Filtrar por {column} ({count, number})",
  "table_loading: Loading…": "Cargando…",
  "table_no: No": "No",
  "table_no_matches: No results": "Sin resultados",
  "table_no_matches_hint: Try other words, or fewer filters.": "Prueba con otras palabras o con menos filtros.",
  "table_no_rows: Nothing here yet": "Aún no hay nada",
  "table_number: {n, number}": "{n, number}",
  "table_page_size: Rows per page": "Filas por página",
  "table_reset: Reset": "Restablecer",
  "table_resize: Resize {column}": "Cambiar el ancho de {column}",
  "table_search: Search": "Buscar",
  "table_select_all: Select all {total, number}": "Seleccionar las {total, number}",
  "table_select_page: Select all rows shown": "Seleccionar las filas visibles",
  "table_select_row: Select {row}": "Seleccionar {row}",
  "table_selected: {count, number} of {total, number} selected": "{count, number} de {total, number} seleccionadas",
  "table_showing: {first, number}–{last, number} of {total, number}": "{first, number}–{last, number} de {total, number}",
  "table_sort: Sort by": "Ordenar por",
  "table_sort_rank: {column}, sort {rank, number}": "{column}, orden {rank, number}",
  "table_unsorted: Default order": "Orden habitual",
  "table_yes: Yes": "Sí",
  "takes_away: Take away {count, plural, one {# day that has} other {# days that have}} been served?": "¿Quitar {count, plural, one {# día que ya se sirvió} other {# días que ya se sirvieron}}?",
  "term: Term": "Periodo",
  "term_months: Months in a term": "Meses que dura",
  "term_struck: The term was struck out.": "Se anuló el periodo.",
  "terms: Record who has been named": "Registra los nombramientos",
  "terms: Terms": "Periodos",
  "text: (what you haven't saved will be lost)": "(se perderá lo que no hayas guardado)",
  "text: A change made by the previous account may or may not have been saved.": "No se sabe si se guardó un cambio de la cuenta anterior.",
  "text: A change wasn't kept, because its item has been closed, replaced or removed.": "No se conservó un cambio, porque su elemento se cerró, se reemplazó o se quitó.",
  "text: A password has to be 1 to 4,096 bytes.": "La contraseña debe tener de 1 a 4,096 bytes.",
  "text: A service that this site needs isn't available. Please try again.": "Un servicio que este sitio necesita no está disponible. Inténtalo de nuevo.",
  "text: A stand-in has been approved for this term. Strike out their service first.": "Este periodo tiene un suplente aprobado. Anula primero su servicio.",
  "text: A term can have at most five in-person parts that haven't begun.": "Un periodo puede tener como máximo cinco partes en persona que no hayan empezado.",
  "text: Another arrangement for this term is already waiting for the secretary.": "Otra suplencia de este periodo ya espera a la secretaría.",
  "text: Cancel": "Cancelar",
  "text: Choose a day after the term's last day.": "Elige un día posterior al último día del periodo.",
  "text: Choose a day of their service, before its last.": "Elige un día de su servicio, anterior al último.",
  "text: Choose days that are within the term.": "Elige días que estén dentro del periodo.",
  "text: Choose one of the options.": "Elige una de las opciones.",
  "text: Dismiss": "Cerrar",
  "text: Done": "Listo",
  "text: Enter a date.": "Escribe una fecha.",
  "text: Enter a name of up to 100 characters.": "Escribe un nombre de hasta 100 caracteres.",
  "text: Enter a number of months from 0 to 240.": "Escribe un número de meses del 0 al 240.",
  "text: Enter a number of months from 1 to 120.": "Escribe un número de meses del 1 al 120.",
  "text: Enter a whole number.": "Escribe un número entero.",
  "text: Enter the rest period first, under Posts.": "Primero anota el tiempo de descanso, en Cargos.",
  "text: Enter the town's name and its rest period.": "Escribe el nombre del pueblo y su tiempo de descanso.",
  "text: Enter the year in full.": "Escribe el año completo.",
  "text: Give a reason, in up to 1,000 characters.": "Da un motivo, de hasta 1,000 caracteres.",
  "text: It has already been approved.": "Ya fue aprobada.",
  "text: It will keep trying.": "Seguirá intentándolo.",
  "text: Keep it to 1,000 characters.": "Escribe hasta 1,000 caracteres.",
  "text: Keep mine": "Conservar lo mío",
  "text: Keep the duties to 1,000 characters.": "Las obligaciones pueden tener hasta 1,000 caracteres.",
  "text: Keep the number to 40 characters.": "El número puede tener hasta 40 caracteres.",
  "text: Keep the place to 100 characters.": "El lugar puede tener hasta 100 caracteres.",
  "text: No matches": "Sin coincidencias",
  "text: Notifications": "Avisos",
  "text: OK": "Aceptar",
  "text: One of the accounts that agreed is no longer that person's. They have to start again.": "Una de las cuentas que aceptó ya no es de esa persona. Tienen que empezar de nuevo.",
  "text: Only a holder who lives abroad can have a stand-in.": "Solo un titular que vive en el extranjero puede tener suplente.",
  "text: Only someone who lives in town can stand in.": "Solo puede suplir quien vive en el pueblo.",
  "text: Only the holder and the stand-in can answer for themselves.": "Solo el titular y el suplente pueden responder por sí mismos.",
  "text: Part of it may have been done, so please check.": "Puede que se haya hecho una parte, así que revísalo.",
  "text: Part of this form may not have loaded. Continue anyway?": "Puede que parte del formulario no haya cargado. ¿Continuar de todos modos?",
  "text: People have been named to this post, so it stays in the records.": "Este cargo ya tiene nombramientos, así que se queda en los registros.",
  "text: Please sign in.": "Entra con tu cuenta.",
  "text: Reload": "Volver a cargar",
  "text: Sign in again first.": "Primero vuelve a entrar.",
  "text: Signing out. Please keep this page open while your changes are sent.": "Cerrando la sesión. Deja esta página abierta mientras se envían tus cambios.",
  "text: Some changes haven't been saved. Sign out anyway?": "Hay cambios sin guardar. ¿Salir de todos modos?",
  "text: Some of those days are already covered.": "Algunos de esos días ya están cubiertos.",
  "text: Some of those days have been covered in another way.": "Algunos de esos días se cubrieron de otra forma.",
  "text: Some of what you typed was missed while the form was busy. Please check the form before you send it.": "Se perdió parte de lo que escribiste mientras el formulario estaba ocupado. Revísalo antes de enviarlo.",
  "text: Someone else is already down to serve those days.": "Otra persona ya está anotada para servir esos días.",
  "text: Something wasn't saved, because you were being signed in or out. Please try again.": "Algo no se guardó, porque estabas entrando o saliendo. Inténtalo de nuevo.",
  "text: Something went wrong.": "Algo salió mal.",
  "text: Suggestions": "Sugerencias",
  "text: That account has been disabled.": "Esa cuenta está desactivada.",
  "text: That account is already someone else's.": "Esa cuenta ya es de otra persona.",
  "text: That account needs a code to sign in, and this page can't take one.": "Esa cuenta necesita un código para entrar, y esta página no puede recibirlo.",
  "text: That account no longer exists.": "Esa cuenta ya no existe.",
  "text: That arrangement isn't in the records.": "Esa suplencia no está en los registros.",
  "text: That changed just as you pressed it, so nothing was done. Please check it and press again.": "Eso cambió justo cuando lo tocaste, así que no se hizo nada. Revísalo y tócalo de nuevo.",
  "text: That code is wrong or has expired.": "Ese código es incorrecto o ya venció.",
  "text: That could be two numbers. Write {whole} or {decimal}.": "Eso podría ser dos números. Escribe {whole} o {decimal}.",
  "text: That didn't get through, and wasn't saved. Please try again.": "No llegó y no se guardó. Inténtalo de nuevo.",
  "text: That didn't go through, because this has changed since you saw it. Please check it and try again.": "No se hizo, porque esto cambió desde que lo viste. Revísalo e inténtalo de nuevo.",
  "text: That email address already has an account. If it's yours, sign in.": "Ese correo ya tiene cuenta. Si es tuyo, entra con ella.",
  "text: That isn't a valid email address.": "Ese correo no es válido.",
  "text: That isn't a valid name or email address.": "Ese nombre o correo no es válido.",
  "text: That isn't your current password.": "Esa no es tu contraseña actual.",
  "text: That isn't your password.": "Esa no es tu contraseña.",
  "text: That isn't your term.": "Ese periodo no es tuyo.",
  "text: That name is already on the roll. If this is someone else, add a second surname.": "Ese nombre ya está en el padrón. Si es otra persona, agrega su segundo apellido.",
  "text: That name or email address already has an account.": "Ese nombre o correo ya tiene cuenta.",
  "text: That name or email address already has an account. If it's yours, sign in.": "Ese nombre o correo ya tiene cuenta. Si es tuyo, entra con ella.",
  "text: That password is too common.": "Esa contraseña es demasiado común.",
  "text: That person already has an account.": "Esa persona ya tiene cuenta.",
  "text: That person isn't on the roll.": "Esa persona no está en el padrón.",
  "text: That post has been removed.": "Ese cargo se quitó.",
  "text: That service is no longer in the records.": "Ese servicio ya no está en los registros.",
  "text: That term has ended.": "Ese periodo ya terminó.",
  "text: That term has ended. Copy it from the book, under History.": "Ese periodo ya terminó. Cópialo del libro, en Historial.",
  "text: That term is already covered.": "Ese periodo ya está cubierto.",
  "text: That term isn't in the records.": "Ese periodo no está en los registros.",
  "text: That was saved, but the server's reply was lost. Please reload the page.": "Se guardó, pero se perdió la respuesta del servidor. Vuelve a cargar la página.",
  "text: That was saved, but this page couldn't be brought up to date. {reason}": "Se guardó, pero no se pudo actualizar la página. {reason}",
  "text: That was saved, but this page is out of date. Please reload it.": "Se guardó, pero esta página está desactualizada. Vuelve a cargarla.",
  "text: That was the same as your earlier try, so it's been saved only once.": "Era igual a tu intento anterior, así que se guardó una sola vez.",
  "text: That wasn't saved, because the server can't be reached. Please try again.": "No se guardó, porque no hay conexión con el servidor. Inténtalo de nuevo.",
  "text: That wasn't saved, because this has changed since you opened it. Please check it and try again.": "No se guardó, porque esto cambió desde que lo abriste. Revísalo e inténtalo de nuevo.",
  "text: The change that this page was checking on was saved after all.": "El cambio que la página estaba revisando sí se guardó.",
  "text: The first day can't be before today.": "El primer día no puede ser anterior a hoy.",
  "text: The form was busy, so it didn't take what you typed: “{text}”": "El formulario estaba ocupado y no tomó lo que escribiste: «{text}»",
  "text: The form was busy, so your last press didn't count.": "El formulario estaba ocupado, así que tu último toque no contó.",
  "text: The holder and the stand-in both have to agree first.": "Primero tienen que aceptar el titular y el suplente.",
  "text: The holder has pulled out of this arrangement.": "El titular se retiró de esta suplencia.",
  "text: The last day can't be before the first.": "El último día no puede ser anterior al primero.",
  "text: The password can't be the name that you sign in with.": "La contraseña no puede ser el nombre con el que entras.",
  "text: The password is too long. It can be at most {count} bytes.": "La contraseña es muy larga. Puede tener hasta {count} bytes.",
  "text: The password is too long. It can have at most {count} characters.": "La contraseña es muy larga. Puede tener hasta {count} caracteres.",
  "text: The password is too short. It needs at least {count} characters.": "La contraseña es muy corta. Necesita al menos {count} caracteres.",
  "text: The secretary has turned this arrangement down.": "La secretaría no aprobó esta suplencia.",
  "text: The secretary hasn't found you on the town's roll yet.": "La secretaría aún no te encuentra en el padrón.",
  "text: The server can't be reached. Please try again.": "No hay conexión con el servidor. Inténtalo de nuevo.",
  "text: The server didn't answer. Please try again.": "El servidor no respondió. Inténtalo de nuevo.",
  "text: The server isn't answering, so your change may not have been saved. This page will keep checking.": "El servidor no responde, así que puede que tu cambio no se haya guardado. La página seguirá revisando.",
  "text: The server refused that.": "El servidor lo rechazó.",
  "text: The server refused to sign you out, so you may still be signed in.": "El servidor no cerró tu sesión, así que puede seguir abierta.",
  "text: The service has begun, so only the secretary can end it.": "El servicio ya empezó, así que solo la secretaría puede terminarlo.",
  "text: The stand-in has pulled out of this arrangement.": "El suplente se retiró de esta suplencia.",
  "text: The stand-in is no longer free and rested for those days.": "El suplente ya no está libre y descansado para esos días.",
  "text: The two of you already have a request open for some of those days.": "Ustedes dos ya tienen una solicitud abierta para algunos de esos días.",
  "text: The two of you have made too many requests for this term. Try again tomorrow.": "Ya hicieron demasiadas solicitudes para este periodo. Inténtalo de nuevo mañana.",
  "text: There have been too many attempts. Try again later.": "Hubo demasiados intentos. Inténtalo más tarde.",
  "text: There have been too many tries. Please wait a while, and try again.": "Hubo demasiados intentos. Espera un rato e inténtalo de nuevo.",
  "text: There's already a post with that name.": "Ya hay un cargo con ese nombre.",
  "text: There's nothing at this address.": "No hay nada en esta dirección.",
  "text: They aren't offering to cover this post.": "Esa persona no se ofrece para cubrir este cargo.",
  "text: They're in the town's records, so they stay on the roll.": "Aparece en los registros del pueblo, así que se queda en el padrón.",
  "text: This browser is too old for this page, so parts of it may not work.": "Este navegador es muy antiguo, así que algunas partes de la página pueden fallar.",
  "text: This changed to “{text}” while you were editing.": "Esto cambió a «{text}» mientras lo editabas.",
  "text: This changed while you were editing.": "Esto cambió mientras lo editabas.",
  "text: This correction has to be confirmed. Reload the page, and try again.": "Hay que confirmar esta corrección. Vuelve a cargar la página e inténtalo de nuevo.",
  "text: This form hasn't finished loading. Please try again.": "El formulario no ha terminado de cargar. Inténtalo de nuevo.",
  "text: This is required.": "Este dato es obligatorio.",
  "text: This isn't valid.": "Esto no es válido.",
  "text: This link has been used or has expired.": "Este enlace ya se usó o venció.",
  "text: This may or may not have been saved. Please check.": "No se sabe si esto se guardó. Revísalo.",
  "text: This page changed as it loaded, so nothing was done. Please try again.": "La página cambió al cargar, así que no se hizo nada. Inténtalo de nuevo.",
  "text: This page changed before you could answer “{text}”": "La página cambió antes de que respondieras «{text}»",
  "text: This page couldn't be brought up to date. It will keep trying.": "No se pudo actualizar la página. Seguirá intentándolo.",
  "text: This page did not load fully.": "La página no cargó por completo.",
  "text: This page has changed, and your text may not have been saved. You had typed: “{text}”": "La página cambió y puede que tu texto no se haya guardado. Habías escrito: «{text}»",
  "text: This page is out of date. Please reload it.": "Esta página está desactualizada. Vuelve a cargarla.",
  "text: This site can't send email yet.": "Este sitio aún no puede enviar correos.",
  "text: This site has no room to save that. Please try again later.": "Este sitio no tiene espacio para guardar eso. Inténtalo más tarde.",
  "text: Those days have already passed.": "Esos días ya pasaron.",
  "text: Those details don't match an account.": "Esos datos no coinciden con ninguna cuenta.",
  "text: Unlink their account first.": "Primero desvincula su cuenta.",
  "text: Use theirs": "Usar lo suyo",
  "text: Waiting for the server. Please keep this page open.": "Esperando al servidor. Deja esta página abierta.",
  "text: What you had typed here has been put back.": "Se recuperó lo que habías escrito aquí.",
  "text: You aren't allowed to do that.": "No tienes permiso para hacer eso.",
  "text: You can't copy a term that you held or served. Another secretary or an admin has to.": "No puedes copiar un periodo del que fuiste titular o en el que serviste. Tiene que hacerlo alguien más de la secretaría o de la administración.",
  "text: You can't correct a term that you hold or serve. Another secretary or an admin has to.": "No puedes corregir un periodo del que eres titular o en el que sirves. Tiene que hacerlo alguien más de la secretaría o de la administración.",
  "text: You can't decide on your own arrangement. Another secretary or an admin has to.": "No puedes decidir sobre tu propia suplencia. Tiene que hacerlo alguien más de la secretaría o de la administración.",
  "text: You can't name yourself to a term whose first day has passed. Another secretary or an admin has to.": "No puedes nombrarte para un periodo cuyo primer día ya pasó. Tiene que hacerlo alguien más de la secretaría o de la administración.",
  "text: You can't unlink your own account.": "No puedes desvincular tu propia cuenta.",
  "text: You don't have enough storage left for that.": "No te queda espacio suficiente para eso.",
  "text: You need an invitation to join.": "Necesitas una invitación para registrarte.",
  "text: You sign in with your organization's account, so you can't add another way to sign in.": "Entras con la cuenta de tu organización, así que no puedes agregar otra forma de entrar.",
  "text: You're signed in now. Please try again.": "Ya entraste. Inténtalo de nuevo.",
  "text: You're signed out on this device. Waiting for the server.": "Saliste en este dispositivo. Esperando al servidor.",
  "text: You've already been invited. To choose a password, open the link in your invitation. If that's lost or has expired, ask to be invited again.": "Ya tienes una invitación. Para elegir contraseña, abre su enlace. Si se perdió o venció, pide que te inviten de nuevo.",
  "text: Your account has been created. Please sign in.": "Se creó tu cuenta. Entra con ella.",
  "text: Your account may have been created. If you can't sign in, try again.": "Puede que tu cuenta ya se haya creado. Si no puedes entrar, inténtalo de nuevo.",
  "text: Your earlier try may have been saved, so this one wasn't sent. Please check, and try again if you still need to.": "Puede que tu intento anterior se haya guardado, así que este no se envió. Revísalo e inténtalo de nuevo si hace falta.",
  "text: Your earlier try was saved, so this one wasn't sent. Please check.": "Tu intento anterior se guardó, así que este no se envió. Revísalo.",
  "text: Your last change may not have been saved before you left. Please check.": "Puede que tu último cambio no se haya guardado antes de que salieras. Revísalo.",
  "text: Your last change wasn't saved before you left.": "Tu último cambio no se guardó antes de que salieras.",
  "text: {name} already holds a post on some of those days.": "{name} ya tiene un cargo en algunos de esos días.",
  "text: {name} has been named to a term of their own on those days.": "{name} tiene su propio nombramiento en esos días.",
  "text: {name} has promised another term, and couldn't rest before it.": "{name} ya se comprometió a otro periodo, y no podría descansar antes.",
  "text: {name} is already serving on some of those days.": "{name} ya sirve en algunos de esos días.",
  "text: {name} lives abroad.": "{name} vive en el extranjero.",
  "text: {name} won't have finished resting by then.": "{name} no habrá terminado su descanso para entonces.",
  "text: {reason} An earlier try may have been saved, so please check.": "{reason} Puede que un intento anterior se haya guardado, así que revísalo.",
  "title: Accounts and roles": "Cuentas y funciones",
  "title: Correct the record": "Corregir el registro",
  "title: History": "Historial",
  "title: Name someone to a post": "Nombrar a alguien para un cargo",
  "title: People": "Padrón",
  "title: Posts": "Cargos",
  "title: Rest period": "Tiempo de descanso",
  "title: Standing In Back Home": "Suplencias del Pueblo",
  "title: Terms": "Periodos",
  "title: Your account": "Tu cuenta",
  "title: {stand_in} for {holder}": "{stand_in} por {holder}",
  "today: In Oaxaca it''s {day}.": "En Oaxaca es {day}.",
  "today: Today": "Hoy",
  "too_few_left: Too few days are left to earn the credit.": "Ya no quedan días suficientes para que cuente como cargo cumplido.",
  "too_late: The book only takes a term that has ended, and that began before {day, date, long}.": "Solo se puede copiar del libro un periodo que ya terminó y que empezó antes del {day, date, long}.",
  "town: Town": "Pueblo",
  "type_a_name: Type a name": "Escribe un nombre",
  "uncovered: Still to be covered": "Falta cubrir",
  "under_way: Under way": "En curso",
  "unlink: Unlink": "Desvincular",
  "unlinked: Ended when an account was unlinked": "Se cerró al desvincular una cuenta",
  "unlinked: The account of {name} was unlinked.": "Se desvinculó la cuenta de {name}.",
  "unlinking_means: Its owner can no longer answer in that name, and the open requests that they agreed to end. Arrangements that are already approved stand. If it''s on the roll, it loses any role of secretary or admin at once, its address is mailed, and this is listed among the corrections.": "Ya no podrá responder con ese nombre, y se cerrarán las solicitudes abiertas que haya aceptado. Las suplencias ya aprobadas siguen en pie. Si la cuenta está en el padrón, pierde cualquier función de secretaría o de administración de inmediato, se le avisará por correo y esto aparecerá entre las correcciones.",
  "until: through {day, date, medium}": "hasta el {day, date, medium}",
  "vacant: Nobody serving": "Nadie sirve",
  "vacant: Not covered ({count})": "Sin cubrir ({count})",
  "waiting: The secretary now has to find you on the town''s roll. Let them know that you''ve joined, and this page will open by itself.": "Ahora la secretaría tiene que encontrarte en el padrón. Avísale que ya te registraste, y esta página se abrirá sola.",
  "waiting: Waiting for others": "Esperan a otros",
  "waiting: Waiting to be let in": "Esperan para entrar",
  "welcome: Welcome": "Te damos la bienvenida",
  "who_is: Who is {name}?": "¿Quién es {name}?",
  "who_sees: Only the secretary sees this, and anyone with whom you agree to an arrangement, for as long as it stands.": "Solo lo ven la secretaría y las personas con quienes aceptes una suplencia, mientras siga en pie.",
  "why: Why? (optional)": "¿Por qué? (opcional)",
  "willing: {count, plural, =0 {Nobody would cover it yet} one {# resident would cover it} other {# residents would cover it}}": "{count, plural, =0 {Aún nadie lo cubriría} one {# persona lo cubriría} other {# personas lo cubrirían}}",
  "withdraw: Withdraw": "Retirarme",
  "withdraw: Withdraw the invitation": "Retirar la invitación",
  "would_cover: I would cover this": "Yo lo cubriría",
  "would_rest: {name} would then rest through {day, date, medium}.": "Después, {name} descansaría hasta el {day, date, medium}.",
  "would_you: Would you serve for someone who is away? Say which posts you would cover, and they can ask you.": "¿Servirías por alguien que está lejos? Di qué cargos cubrirías, y podrán pedírtelo.",
  "you_agreed: You''ve agreed. It counts once the secretary approves.": "Ya aceptaste. Valdrá cuando la secretaría lo apruebe.",
  "you_approved: The arrangement is approved.": "La suplencia quedó aprobada.",
  "your_account: Your account": "Tu cuenta"
}
