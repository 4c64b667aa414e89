.wish { display: grid; flex: 1 1 0; gap: .15rem; justify-items: start; overflow-wrap: anywhere }
strong { margin-right: .5rem }
a { display: inline-flex; align-items: center; gap: .3rem; font-size: .9rem }
