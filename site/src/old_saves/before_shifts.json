{
  "fee":10,
  "household":{"servants":[{"name":"Ada","role":"maid","day_off":"sunday","has_second_day":false},{"name":"Bess","role":"maid","day_off":"saturday","has_second_day":false},{"name":"Clara","role":"maid","day_off":"friday","has_second_day":false},{"name":"Albert","role":"footman","day_off":"thursday","has_second_day":false},{"name":"Dot","role":"laundress","day_off":"wednesday","has_second_day":false},{"name":"Bert","role":"odd_man","day_off":"tuesday","has_second_day":false}],"has_short_week":false},
  "cash":2110,
  "owned":[],
  "ordered":[],
  "courtesies":["boots","lapdogs"],
  "regulars":[
    {"name":"Lady Ashgrove","room":"regent","goodwill":63,"enjoyed":["boots","lapdogs","boots","lapdogs","boots","lapdogs"]},
    {"name":"Colonel Blount","room":"peacock","goodwill":63,"enjoyed":["boots","lapdogs","boots","lapdogs","boots","lapdogs"]},
    {"name":"Madame Orlova","room":"damask","goodwill":62,"enjoyed":[]},
    {"name":"Admiral Drake-Hay","room":"admiral","goodwill":68,"enjoyed":["boots","lapdogs","boots","lapdogs","boots","lapdogs"]},
    {"name":"Canon Ellery","room":"willow","goodwill":61,"enjoyed":["boots","lapdogs","boots","lapdogs","boots","lapdogs"]},
    {"name":"Miss Fanshawe","room":"rose","goodwill":61,"enjoyed":["boots","lapdogs","boots","lapdogs","boots","lapdogs"]},
    {"name":"Dr Gosling","room":"amber","goodwill":61,"enjoyed":["boots","lapdogs","boots","lapdogs","boots","lapdogs"]},
    {"name":"Mrs Tremlett","room":"lilac","goodwill":62,"enjoyed":["boots","lapdogs"]},
    {"name":"Mr Inchbald","room":"lark","goodwill":66,"enjoyed":["boots","lapdogs","boots","lapdogs","boots","lapdogs"]},
    {"name":"Miss Jellicoe","room":"wren","goodwill":60,"enjoyed":["boots","lapdogs","boots","lapdogs","boots","lapdogs"]},
    {"name":"Rev. Kettle","room":"linnet","goodwill":59,"enjoyed":["boots","lapdogs","boots","lapdogs","boots","lapdogs"]},
    {"name":"Major Lumley","room":"swift","goodwill":62,"enjoyed":["boots","lapdogs","boots","lapdogs","boots","lapdogs"]}
  ],
  "years":[
    {"number":1890,"fee":10,"guests":12,"servants":6,"had_short_week":false,"books":{"fees":1680,"wages":435,"upkeep":720,"purchases":0},"service":{"prompt":291,"late":211,"missed":14},"hours":{"old_errands":19277,"more_often":0,"more_laundry":0,"new_comforts":0,"machines":0,"courtesies":798,"waiting":14485,"by_hand":19277},"reputation":70,"bought":[],"learned":["boots","lapdogs"],"visitors":["Lady Ashgrove","Colonel Blount","Mrs Carbury","Admiral Drake-Hay","Canon Ellery","Miss Fanshawe","Dr Gosling","Mrs Hartopp","Mr Inchbald","Miss Jellicoe","Rev. Kettle","Major Lumley"]},
    {"number":1891,"fee":10,"guests":12,"servants":6,"had_short_week":false,"books":{"fees":1680,"wages":446,"upkeep":730,"purchases":0},"service":{"prompt":287,"late":282,"missed":19},"hours":{"old_errands":19185,"more_often":0,"more_laundry":0,"new_comforts":0,"machines":0,"courtesies":2321,"waiting":13054,"by_hand":19185},"reputation":67,"bought":[],"learned":[],"visitors":["Lady Ashgrove","Colonel Blount","Mrs Carbury","Admiral Drake-Hay","Canon Ellery","Miss Fanshawe","Dr Gosling","Mrs Hartopp","Mr Inchbald","Miss Jellicoe","Rev. Kettle","Major Lumley"]},
    {"number":1892,"fee":10,"guests":12,"servants":6,"had_short_week":false,"books":{"fees":1680,"wages":459,"upkeep":740,"purchases":0},"service":{"prompt":281,"late":304,"missed":41},"hours":{"old_errands":18850,"more_often":0,"more_laundry":0,"new_comforts":0,"machines":0,"courtesies":3336,"waiting":12374,"by_hand":18850},"reputation":62,"bought":[],"learned":[],"visitors":["Lady Ashgrove","Colonel Blount","Mrs Carbury","Admiral Drake-Hay","Canon Ellery","Miss Fanshawe","Dr Gosling","Mrs Tremlett","Mr Inchbald","Miss Jellicoe","Rev. Kettle","Major Lumley"]}
  ],
  "restarts":0
}
