.actions { justify-content: end; flex-wrap: nowrap }
