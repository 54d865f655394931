Title: The Last Ferry

FADE IN:

EXT. PIER - DAWN

Fog. A ferry strains at its ropes. MARA, 40s, in a borrowed oilskin, counts crates onto the deck and comes up one short.

MARA
Eleven. There were twelve last night.

TOM, 17, studies his boots.

TOM
Maybe you counted wrong last night.

MARA
(not looking up)
I have never counted wrong in my life, and I don't mean to start on the day they close the crossing.

INT. CAFE - DAY

Chairs on tables. IDA, 70s, wraps cups in newspaper.

IDA
If you've come for tea, it's packed.

MARA
I've come for a crate.

IDA
Then you've come to the wrong place twice.

EXT. COAST ROAD - DAY

Tom pedals uphill, a crate lashed behind the saddle.

INT. CAFE - BACK ROOM - DAY

Ida lifts a dust sheet. Under it, the ferry's old brass bell.

IDA
The boy brought it at midnight. He thinks that she can't sail without it.

MARA
She can't. It's in the regulations.

EXT. PIER - NIGHT

The bell hangs in its place. Mara holds out the rope to Tom.

MARA
Somebody has to ring it.

TOM
And if I don't?

MARA
Then we all stay here, and get very cold.

He rings it.

FADE OUT.
