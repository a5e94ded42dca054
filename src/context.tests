import ./samples { french }

// The text has to start with its keyword.
fn verdict_on(text: Str) -> Verdict {
  lexer = Lexer(text, french, :masks)
  keyword = lexer.token_at(0)
  token = lexer.token_after(keyword.end)
  var items = List<Item>()
  next = lists.read_list(lexer, keyword.role, token, edit items) else lexer.token_after(token.end)
  read_tail(lexer, keyword.role, items, items.last()?.end else token.end, next).verdict
}

fn doubt_after(lead: Str) -> Doubt? {
  text = "{lead}article 12"
  doubt_before(Lexer(text, french, :masks), 0, lead.size)
}

test "references to the rulebook" {
  text = each(
    "article 12",
    "article 12 s'applique",
    "articles 12 à 15 du présent code",
    "article 12 de la présente loi",
    "article 12, alinéas 2 et 3, s'applique",
    "article 12 et du code civil",
    "article 12 et le code civil",
    "article 12, des revenus",
    "article 12 à 15 %",
    "articles 12 et 13, 30 jours après",
    "articles 12 et 13 et le 2 du tarif",
    "article 12 de manière",
    "article 12, sous l'empire de la loi",
    "article 12, sous 8 jours de la loi",
    "article 12 a pour objet",
    "article n° 12 y pourvoit",
    "articles 12 et 13 ; 2° les",
    "articles 12 et 13 ;\n2. Les",
    "article 12 à la date",
    "article 12.\nDu code civil",
    "article 12\n\ndu code civil",
    "article 12 issu de la loi",
    "article 12 relevant du code rural",
    "article 12 dispense du paiement",
    "article 12 d'un montant de 5 €",
    "article 12 et d'un décret",
    "article 12 et, le cas échéant, du code civil",
    "article 12, les règles du code civil, du code pénal",
    "article 12 (modifié par la loi du 3 mai)",
    "article 12 (taux), des revenus",
    "article 12, I. De la loi",
    "article 12 est modifié par la loi",
  )

  expect verdict_on(text) == :own
}

test "references to other documents" {
  text = each(
    "article 12 du code civil",
    "articles 12 à 15 et 20 de la loi du 3 mai",
    "art. 12 de l’arrêté",
    "article 12 du même code",
    "article 12 dudit décret",
    "article 12 de l'annexe II",
    "article 12 de l'ann. II",
    "article 12, alinéa 2, du code civil",
    "article 12 (2°) de la directive",
    "article 12, 1er alinéa, du code",
    "article 12 modifié de la loi",
    "article 1382 A du code",
    "articles 12 et 13 ci-après du code pénal",
    "articles 12 et suivants du code civil",
    "articles 12-1 et 12-2 du code civil",
    "articles 12 et L. 15 du livre des procédures fiscales",
    "article 12 et 13 du\u{a0}CGI",
    "articles 12, alinéa 2, et 15 du code civil",
    "articles 12, sous a), et 15, sous e), de la directive",
    "article 12, sous a, de la directive",
    "article 12, paragraphe 2, ii), de la directive",
    "article 12, sous a),\nb) et c), de la directive",
    "article 12 (sous a) et b)) de la directive",
    "article 12 (a et b) du code",
    "article 12 par. 2 du règlement",
    "article 12 de leur convention",
  )

  expect verdict_on(text) == :other
}

test "a document that's unknown or loosely attached is in doubt" {
  text = each(
    "article 12 du Pacte",
    "article 12, alinéa 2, du Pacte",
    "article 12, du code civil et",
    "article 12 CGI",
    "article 12 et 30 % du règlement",
    "article 12) du code",
    "article 12, b) du code",
    "article 12, sous a),\nb) du code",
    "article 12 et le 3 de l'annexe II",
    "article 12, I. du code civil",
    "article 12 (taux) du Pacte",
    "article 12,\n2°, du Pacte",
    "article 12 (voir le règlement (UE) n° 1) du code",
    "article 12 \"Taux\" du code",
    "article 12, à l'exception de son alinéa 2 et du taux, du code",
  )

  expect verdict_on(text) == :doubtful(:unclear_owner)
}

test "a number of another form is in doubt" {
  text = each(
    "article 12-1",
    "article 8 A",
    "article 8-A",
    "article 8 a) s'applique",
    "articles 5 et 12 a 15",
    "article 8abc",
    "article 8 quadragies",
    "article 2e",
    "article 1 649",
    "articles 5, 8 bis et ter",
    "articles 12,13 et 14",
    "article 99999999999999999999",
  )

  expect verdict_on(text) == :doubtful(:odd_number)
}

test "a list that may be longer or shorter than it was read is in doubt" {
  text = each(
    "article 12 et 13",
    "article 12 à 15",
    "articles 12",
    "articles 11, 12 (2°) et 15",
    "articles 11 et 12, sous a), et 15",
    "articles 12 et 13, 3 exemplaires",
    "articles 5 et 12 au 15",
    "art. 12 – 15",
    "articles 12, 13 ; 14",
    "articles 4 à 6 et 1er alinéa 2",
    "articles 3 et 4 et 12-1",
    "articles 11, 12 et 13 mois par mois",
    "article 12 ou, selon le cas, 13",
    "articles 3 à 15, hormis 12",
  )

  expect verdict_on(text) == :doubtful(:unclear_list)
}

expect verdict_on("articles 12 et suivants") == :doubtful(:vague)
expect verdict_on("articles 12 à 15 exclus") == :doubtful(:vague)
expect verdict_on("article 12 à l'article 15") == :doubtful(:spelled_range)

test "what comes before the keyword may cast doubt" {
  expect doubt_after(each("la loi, notamment son\n", "(code civil, ", "C. civ.,\u{a0}"))
    == :unclear_owner
  expect doubt_after(each("l'ancien ", "l'ancien **", "l'ex-")) == :vague
  expect doubt_after(
    each(
      "",
      "l'",
      "la loi et l’",
      "la raison ",
      "la loi. Voir, ",
      "la présente loi, ",
      "l'emploi, ",
      "l'index-",
      "le régime ancien\n* ",
      "par ex. ",
    )
  ) is none
}

test "a name casts doubt on a bare keyword until its sentence ends" {
  lead = each(
    "CGI ",
    "la directive 2006/112/CE ",
    "la loi, modifiée par ",
    "la loi et ses modèles ",
    "la loi veut qu'",
    "la loi ; ",
    "la loi, p. 5, ",
    "Code gén. (",
    "Code rur., Livre II, ",
    "CGI, chap. II, cf.\n",
    "la loi,\n\n",
    "la loi :\r\n\r\n- ",
  )

  expect doubt_after(lead) == :unclear_owner
}

test "a name casts no doubt after its sentence, or on a keyword that isn't bare" {
  lead = each(
    "la loi\n\n",
    "la loi.\n2° ",
    "(la loi.) À voir : ",
    "l'annexe V. Voir ",
    "la loi ? ",
    "la loi et AUX\u{a0}",
    "la loi et des\n",
    "la loi et l’ ",
  )

  expect doubt_after(lead) is none
}

test "a name may start 120 bytes back, and that limit doesn't make our own code another" {
  back = each(105..125)
  lead = "code".pad_end(back, '-') + " "
  expect (doubt_after("le {lead}") is not none) == (back <= 120)
  expect doubt_after("le présent {lead}") is none
}

// A shortcut that always gave up would meet its claims too.
test "the usual words around a reference are settled at once" {
  (tail, verdict) = each((".", Verdict.own), (", le cas échéant", :own), (" du code civil", :other))
  text = "Selon l'article 12{tail}"
  lexer = Lexer(text, french, :masks)
  var items = List<Item>()
  next = lists.read_list(lexer, :singular, lexer.token_at(16), edit items) else panic("it has 12")
  expect has_usual_determiner(text, 8)
  expect usual_verdict(lexer, :singular, items, 18, next) == verdict
}
