section { align-content: start }
textarea { height: 21rem; max-height: none; field-sizing: fixed }
ul { --gap: 0.35rem }
li { margin: 0 }
select { max-width: 12rem }
