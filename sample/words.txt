a
able
about
above
accept
across
act
actually
add
address
afraid
after
afternoon
again
against
ago
agree
air
all
allow
almost
alone
along
already
also
although
always
am
among
amount
an
and
another
answer
any
anyone
anything
anyway
apologize
appear
apply
appointment
appreciate
April
are
area
argue
argument
around
arrange
arrive
as
ask
at
attach
attention
August
aunt
autumn
available
away
baby
back
bad
bag
bank
basic
be
beautiful
became
because
become
bed
been
before
began
begin
beginning
begun
behind
believe
below
beside
best
better
between
big
bill
birthday
bit
black
blue
book
both
bought
box
boy
break
bring
broke
broken
brother
brought
brown
build
built
bus
business
busy
but
buy
by
café
call
came
can
can't
cannot
car
card
care
careful
carry
case
cat
catch
caught
cause
certain
chance
change
charge
cheap
check
child
children
choose
chose
Christmas
city
class
clean
clear
close
coffee
cold
come
company
complain
complete
concern
confirm
consider
contact
continue
copy
correct
cost
could
country
couple
course
cousin
cover
cup
cut
dad
date
daughter
day
deal
dear
December
decide
deep
definite
delay
delight
deliver
describe
detail
did
die
difference
different
difficult
dinner
discuss
do
doctor
does
dog
done
door
doubt
down
Dr
dress
drink
drive
drop
during
each
early
easy
eat
eight
either
else
email
enclose
end
English
enjoy
enough
even
evening
ever
every
everyone
everything
exact
example
except
excuse
expect
explain
eye
face
fact
faithful
fall
family
far
fast
father
favor
February
feel
feet
fell
felt
few
fill
final
find
fine
finish
first
five
fix
follow
food
foot
for
forget
forgive
forgot
form
forward
found
four
fox
free
Friday
friend
from
front
full
fun
further
garden
gave
get
gift
girl
give
given
glad
go
gone
good
goodbye
got
grateful
great
green
grew
ground
grow
guess
had
half
hand
happen
happy
hard
has
hat
have
he
head
health
hear
heard
heart
held
hello
help
her
here
herself
high
him
himself
his
hold
holiday
home
hope
hospital
hot
hotel
hour
house
how
however
hundred
hurry
husband
I
idea
if
ill
imagine
immediate
important
in
include
indeed
information
inside
instead
interest
into
invite
is
it
its
itself
January
job
join
journey
July
jump
June
just
keep
kept
key
kind
kitchen
knew
know
known
large
last
late
laugh
lazy
learn
least
leave
left
less
let
letter
life
light
like
line
list
listen
little
live
London
long
look
lose
lost
lot
love
low
luck
lunch
madam
made
mail
make
man
manage
many
March
matter
may
maybe
me
mean
meant
meet
men
mention
message
met
might
mind
mine
minute
miss
mistake
moment
Monday
money
month
more
morning
most
mother
move
Mr
Mrs
Ms
much
must
my
myself
name
near
necessary
need
neighbor
neither
never
new
news
next
nice
night
nine
no
nobody
none
nor
not
note
nothing
notice
November
now
number
o'clock
occasion
occur
occurred
October
of
off
offer
office
often
oh
OK
old
on
once
one
only
open
or
order
other
our
out
outside
over
own
page
paid
paper
parcel
parent
park
part
party
pass
past
pay
people
perhaps
person
phone
photo
pick
picture
piece
place
plan
play
please
pleasure
point
possible
post
prefer
preferred
present
pretty
price
probable
problem
promise
put
question
quick
quiet
quite
rain
ran
rather
reach
read
ready
real
reason
receipt
receive
recent
recommend
red
refund
regard
remember
repair
reply
request
rest
return
right
road
room
run
sad
safe
said
same
sat
Saturday
saw
say
school
sea
second
see
seem
seen
sell
send
sent
separate
September
service
set
seven
several
shall
share
she
shop
short
should
show
side
sign
simple
since
sincere
sir
sister
sit
six
sleep
slow
small
smile
so
sold
some
someone
something
sometimes
son
soon
sorry
sound
speak
special
spell
spend
spent
spoke
spring
stand
start
station
stay
still
stop
story
street
strong
such
sudden
suggest
summer
sun
Sunday
suppose
sure
surprise
table
take
taken
talk
tea
tell
ten
than
thank
that
the
their
them
then
there
these
they
thing
think
third
this
those
though
thought
thousand
three
through
Thursday
ticket
till
time
tire
to
today
together
told
tomorrow
tonight
too
took
town
train
travel
tree
trip
trouble
true
trust
try
Tuesday
turn
two
type
uncle
under
understand
unfortunate
until
up
upon
us
use
usual
very
visit
wait
walk
want
warm
was
watch
water
way
we
wear
weather
wedding
Wednesday
week
weekend
weird
welcome
well
went
were
what
when
where
whether
which
while
white
who
whole
whose
why
wife
will
win
window
winter
wish
with
within
without
woman
women
won
won't
wonder
wonderful
word
work
world
worry
worse
worst
would
write
written
wrong
wrote
year
yes
yesterday
yet
you
young
your
yours
yourself
