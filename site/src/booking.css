.times { columns: 7.5rem; margin: 0; padding: 0; list-style: none; font-size: .85rem }
