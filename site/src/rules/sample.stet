// The table that a first visit opens with: a hiking app, partway through being translated.
import ./catalog { Catalog, Place }
import ./languages { Code, Language, LanguageId, Languages, Origin }
import ./phrases { Slot }
import ./plurals { Form, PluralRule }

pub const en: LanguageId = 0
pub const fr: LanguageId = 1
pub const fr_ca: LanguageId = 2
pub const es: LanguageId = 3
pub const ca: LanguageId = 4
pub const pl: LanguageId = 5
pub const ar: LanguageId = 6
pub const en_gb: LanguageId = 7

// The selection starts on a stale cell, which shows best what the page is for.
pub const first_place = Place { phrase: "map.download", slot: Slot { language: fr } }

pub fn hiking_app() -> Catalog {
  var app = Catalog(Languages("en", "English", :english))
  speak(edit app, "fr", "French", :french, :translated(en))
  speak(edit app, "fr-CA", "French (Canada)", :french, :regional(fr))
  speak(edit app, "es", "Spanish", :spanish, :translated(en))
  speak(edit app, "ca", "Catalan", :spanish, :translated(es))
  speak(edit app, "pl", "Polish", :polish, :translated(en))
  speak(edit app, "ar", "Arabic", :arabic, :translated(en))
  speak(edit app, "en-GB", "English (UK)", :english, :regional(en))

  add_edited_phrases(edit app)
  add_counted_phrases(edit app)
  add_plain_phrases(edit app)
  app
}

// A language that's listed twice was edited afterward, which leaves its translations stale.
fn add_edited_phrases(edit app: Catalog) {
  plain(edit app, "trail.parking", "Labels the place where a trail starts.", [
    (en, "Parking lot"), (fr, "Parking"), (fr_ca, "Stationnement"), (es, "Aparcamiento"),
    (ca, "Aparcament"), (pl, "Parking"), (ar, "موقف السيارات"), (en_gb, "Car park"),
  ])
  plain(edit app, "map.download", "A banner above a map that isn’t on the phone yet.", [
    (en, "Download this map before you leave"),
    (fr, "Téléchargez cette carte avant de partir"),
    (es, "Descarga este mapa antes de salir"),
    (ca, "Baixa aquest mapa abans de sortir"),
    (ar, "نزّل هذه الخريطة قبل المغادرة"),
    (en, "Download this map before you lose signal"),
    (pl, "Pobierz tę mapę, zanim stracisz zasięg"),
  ])
  plain(edit app, "share.email", "An item in the Share menu.", [
    (en, "Share by email"), (fr, "Envoyer par e-mail"), (fr_ca, "Envoyer par courriel"),
    (es, "Compartir por correo"), (ca, "Comparteix per correu"), (pl, "Udostępnij e-mailem"),
    (ar, "مشاركة عبر البريد"), (fr, "Partager par e-mail"),
  ])
}

fn add_counted_phrases(edit app: Catalog) {
  counted(edit app, "trail.nearby", "The heading of the search results.", [
    (en, :one, `{count} trail nearby`),
    (en, :other, `{count} trails nearby`),
    (fr, :one, `{count} sentier proche`),
    (fr, :other, `{count} sentiers proches`),
    (fr, :many, `{count} de sentiers proches`),
    (es, :one, `{count} ruta cercana`),
    (es, :other, `{count} rutas cercanas`),
    (es, :many, `{count} de rutas cercanas`),
    (ca, :one, `{count} ruta propera`),
    (ca, :many, `{count} de rutes properes`),
    (pl, :one, `{count} szlak w pobliżu`),
    (pl, :few, `{count} szlaki w pobliżu`),
    (pl, :other, `{count} szlaku w pobliżu`),
    (ar, :zero, "لا مسارات قريبة"),
    (ar, :one, "مسار قريب"),
    (ar, :two, "مساران قريبان"),
    (ar, :few, `{count} مسارات قريبة`),
    (ar, :many, `{count} مسارًا قريبًا`),
    (ar, :other, `{count} مسار قريب`),
  ])
}

fn add_plain_phrases(edit app: Catalog) {
  plain(edit app, "home.greeting", "The name is the hiker’s first name.", [
    (en, `Welcome back, {name}`), (fr, `Bon retour, {name}`), (es, `Hola de nuevo, {name}`),
    (ca, `Hola de nou, {name}`), (pl, `Witaj ponownie, {name}`), (ar, `مرحبًا بعودتك يا {name}`),
  ])
  plain(edit app, "plan.weekend", "A button on the home screen.", [
    (en, "Plan a hike this weekend"),
    (fr, "Prévoir une randonnée ce week-end"),
    (fr_ca, "Prévoir une randonnée cette fin de semaine"),
    (es, "Planea una ruta este fin de semana"),
    (pl, "Zaplanuj wędrówkę na weekend"),
    (en_gb, "Plan a walk this weekend"),
  ])
  plain(edit app, "weather.storm", "A notification during a hike, so keep it short.", [
    (en, `Storm at {time}. Turn back?`),
    (fr, "Orage à \{time}. Faire demi-tour\u{a0}?"),
    (es, `Tormenta a las {time}. ¿Volver?`),
    (ca, `Tempesta a les {time}. Vols tornar?`),
    (pl, `Burza o {time}. Zawrócić?`),
    (ar, `عاصفة عند {time}. هل تعود؟`),
  ])
  plain(edit app, "trail.favorite", "The label of the star beside a trail’s name.", [
    (en, "Add to favorites"), (fr, "Ajouter aux favoris"), (es, "Añadir a favoritos"),
    (ca, "Afegeix als preferits"), (pl, "Dodaj do ulubionych"), (ar, "إضافة إلى المفضلة"),
    (en_gb, "Add to favourites"),
  ])
  plain(edit app, "account.sign_out", "", [
    (en, "Sign out"),
    (es, "Cerrar sesión"),
    (ca, "Tanca la sessió"),
    (pl, "Wyloguj się"),
    (ar, "تسجيل الخروج"),
  ])
}

fn speak(edit app: Catalog, code: Code, name: Str, plurals: PluralRule, origin: Origin) {
  _ = app.add_language(Language { code, name, plurals, origin }) catch _ {
    panic("its code is free")
  }
}

fn plain(edit app: Catalog, key: Str, note: Str, edits: [(LanguageId, Str)]) {
  app.add_phrase(key, note: note) catch _ { panic("its key is free") }
  for (language, text) in edits {
    app.write(Place { phrase: key, slot: Slot { language } }, text)
  }
}

fn counted(edit app: Catalog, key: Str, note: Str, edits: [(LanguageId, Form, Str)]) {
  app.add_phrase(key, note: note, is_counted: true) catch _ { panic("its key is free") }
  for (language, form, text) in edits {
    app.write(Place { phrase: key, slot: Slot { language, form } }, text)
  }
}
