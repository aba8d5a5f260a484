{"on":"2026-01-01","known_at":"2027-01-07T09:19:23.466Z","people":[{"id":"ann","values":{"seat":"A2"}}],"next":"vzMVo2Fubg"}
{"on":"2026-01-01","known_at":"2027-01-07T09:19:23.466Z","people":[{"id":"bo","values":{"manager":"ann"}}],"next":"5l1by2Jv"}
{"known_at":"2027-01-07T09:19:23.466Z","edits":[{"recorded_at":"2027-01-07T09:19:23.463Z","by":"admin","reason":null,"person":"ann","field":"seat","from":"2025-01-01","through":null,"value":"A1"}],"next":"LTMBGKcGZHdVyi1YoIBhbm4AZGVzawCnBmR3VcotWKA"}
{"known_at":"2027-01-07T09:19:23.466Z","edits":[{"recorded_at":"2027-01-07T09:19:23.463Z","by":"admin","reason":null,"person":"bo","field":"manager","from":"2025-01-01","through":null,"value":"ann"}],"next":"RL9E-acGZHdVyi1YoQGAYm8AbWFuYWdlcgCnBmR3VcotWKEB"}
{"known_at":"2027-01-07T09:19:23.466Z","edits":[{"recorded_at":"2027-01-07T09:19:23.463Z","by":"admin","reason":null,"person":"ann","field":"seat","from":"2025-01-01","through":null,"value":"A1"}],"next":"thTdracGZHdVyi1YoA"}
{"known_at":"2027-01-07T09:19:23.466Z","edits":[{"recorded_at":"2027-01-07T09:19:23.466Z","by":"admin","reason":null,"person":"ann","field":"seat","from":"2026-01-01","through":null,"value":"A2"}],"next":null}
{"known_at":"2027-01-07T09:19:23.466Z","from":"2026-01-01","through":"2026-01-01","total":2,"people":[{"id":"bo","periods":[{"from":"2026-01-01","through":"2026-01-01"}],"values":{"manager":"ann"}}],"next":"4caf34e4-5l1by2Jv"}
{"known_at":"2027-01-07T09:19:23.466Z","from":"2026-01-01","through":"2026-01-01","people":[{"id":"cy","periods":[{"from":"2026-01-01","through":"2026-01-01"}],"values":{"manager":"bo"}}],"next":null}
