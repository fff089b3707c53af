In the hall
 arrows  move, or faster with Shift   Space   go to the next empty chair
 r       bring in a round table       Enter   seat the selected guest here
 l       bring in a long table        h       seat their household here
 m       move this table              g       select the guest who is here
 M       pull out one of its pieces   u       unseat the guest who is here
 n       name this table              x       delete this table
 R       reserve it, or free it
Moving a table (push long ones together to join them)
 Enter   put it down                  + -     more or fewer chairs
 t       turn it                      Esc     put it back
In the guest list
 Enter   go to a chair for them       k       keep them apart from...
 e x u   edit, remove or unseat them  d       set a pair's own distance
Anywhere
 f       seat the rest, by household and group, at tables not reserved
 Tab     hall or guest list           a  /    add or find a guest
 w       visit each warning           s       set hall size and distance
 z  y    undo and redo                p  q    print, or quit
Chairs
 ()  empty    AL  taken    ><  too near a foe of the selected guest
