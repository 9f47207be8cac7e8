{"time":1799141400000,"author":"Ann","op":"insert","at":0,"text":"Notes on the offline sync test plan.\nWe will merge the drafts by hand every Friday.\nQuestions go to the editor team's channel.\n"}
{"time":1799141460000,"author":"Cy","op":"insert","at":0,"text":"# "}
{"time":1799141461000,"author":"Bo","op":"delete","at":39,"length":47}
{"time":1799141462000,"author":"Bo","op":"insert","at":39,"text":"The server joins both drafts as soon as a client is back.\n"}
{"time":1799141463000,"author":"Cy","op":"insert","at":140,"text":"Thanks.\n"}
{"time":1799141580000,"author":"Dana","op":"insert","at":148,"text":"Maybe we could try it on a slow network one of these days.\n"}
{"time":1799141581000,"author":"Bo","op":"delete","at":148,"length":59}
{"time":1799141582000,"author":"Bo","op":"insert","at":148,"text":"Run it on a throttled link every single night.\n"}
{"time":1799141583000,"author":"Ann","op":"insert","at":0,"text":"Appendix. The last run used four clients, two of them offline for an hour, and lost no edits at all.\n"}
{"time":1799141584000,"author":"Ann","op":"delete","at":0,"length":10}
