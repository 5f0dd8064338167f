.list:empty { display: none }
.list a { font-weight: 600; overflow-wrap: anywhere }
.cost { flex: none; flex-wrap: nowrap }
